{"house":{"name":"Ca’ dei Gabbiani","address":"Fondamenta dei Gabbiani 12\n30123 Venezia"},"tariff":{"periods":[{"starts":"2026-02-01","name":"High season","rate":4.00,"night_limit":5,"reductions":[{"youngest":0,"oldest":9,"percent_off":100},{"youngest":10,"oldest":16,"percent_off":50}]},{"starts":"2027-01-01","name":"Low season","rate":2.80,"night_limit":5,"reductions":[{"youngest":0,"oldest":9,"percent_off":100},{"youngest":10,"oldest":16,"percent_off":50}]},{"starts":"2027-02-01","name":"High season","rate":4.00,"night_limit":5,"reductions":[{"youngest":0,"oldest":9,"percent_off":100},{"youngest":10,"oldest":16,"percent_off":50}]}]},"rooms":[{"id":1,"name":"Rialto","price":160.00},{"id":2,"name":"Altana","price":190.00},{"id":3,"name":"Giardino","price":130.00},{"id":4,"name":"Laguna","price":175.00},{"id":5,"name":"Campiello","price":85.00}],"offers":[{"id":1,"name":"Breakfast","price":12.00},{"id":2,"name":"Water taxi","price":120.00},{"id":3,"name":"Prosecco","price":24.00},{"id":4,"name":"Laundry","price":15.00}],"parties":[{"id":1,"name":"Eva Berg","guests":[{"id":338320373810751,"name":"Eva Berg","stay":{"arrival":"2027-03-01","departure":"2027-03-03"},"first_room":5,"changes":[],"bill":550564623348833}],"lettings":[{"room":5,"price":85.00,"is_split":false}],"extras":[],"bills":[{"id":550564623348833,"payer":"Eva Berg","address":"","paid":0.00}],"moved":[],"order":[]}],"last_party_number":1,"handovers":{},"samples":[]}
