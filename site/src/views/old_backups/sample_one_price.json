{"stet_version":2,"house":{"name":"Ca’ dei Gabbiani","address":"Fondamenta dei Gabbiani 12\n30123 Venezia"},"tariff":{"periods":[{"starts":"2026-02-01","name":"High season","rate":4.00,"night_limit":5,"reductions":[{"youngest":0,"oldest":9,"percent_off":100},{"youngest":10,"oldest":16,"percent_off":50}]},{"starts":"2027-01-01","name":"Low season","rate":2.80,"night_limit":5,"reductions":[{"youngest":0,"oldest":9,"percent_off":100},{"youngest":10,"oldest":16,"percent_off":50}]},{"starts":"2027-02-01","name":"High season","rate":4.00,"night_limit":5,"reductions":[{"youngest":0,"oldest":9,"percent_off":100},{"youngest":10,"oldest":16,"percent_off":50}]}]},"rooms":[{"id":1,"name":"Rialto","price":160.00},{"id":2,"name":"Altana","price":190.00},{"id":3,"name":"Giardino","price":130.00},{"id":4,"name":"Laguna","price":175.00},{"id":5,"name":"Campiello","price":85.00}],"offers":[{"id":1,"name":"Breakfast","price":12.00},{"id":2,"name":"Water taxi","price":120.00},{"id":3,"name":"Prosecco","price":24.00},{"id":4,"name":"Laundry","price":15.00}],"parties":[{"stet_version":2,"id":1,"name":"Tanaka honeymoon","guests":[{"id":1,"name":"Yui Tanaka","stay":{"arrival":"2027-01-29","departure":"2027-02-04"},"first_room":2,"changes":[],"bill":1},{"id":2,"name":"Ren Tanaka","stay":{"arrival":"2027-01-29","departure":"2027-02-04"},"first_room":2,"changes":[],"bill":1}],"lettings":[{"room":2,"price":190.00,"is_split":false}],"extras":[{"id":3,"name":"Prosecco","quantity":1,"price":24.00}],"bills":[{"id":1,"payer":"Yui Tanaka","address":"","paid":1196.80}],"moved":[],"order":[]},{"stet_version":2,"id":2,"name":"Dr Novak","guests":[{"id":1,"name":"Maja Novak","stay":{"arrival":"2027-02-23","departure":"2027-02-26"},"first_room":5,"changes":[],"bill":1}],"lettings":[{"room":5,"price":85.00,"is_split":false}],"extras":[],"bills":[{"id":1,"payer":"University of Ljubljana","address":"","paid":267.00}],"moved":[],"order":[]},{"stet_version":2,"id":3,"name":"Moreau reunion","guests":[{"id":1,"name":"Claire Moreau","born":"1983-11-21","stay":{"arrival":"2027-02-22","departure":"2027-03-01"},"first_room":1,"changes":[{"first_night":"2027-02-26","room":2}],"bill":1},{"id":2,"name":"Léa Moreau","born":"2017-02-24","stay":{"arrival":"2027-02-22","departure":"2027-03-01"},"first_room":1,"changes":[{"first_night":"2027-02-26","room":2}],"bill":1},{"id":3,"name":"Astrid Lindqvist","stay":{"arrival":"2027-02-23","departure":"2027-03-01"},"first_room":3,"changes":[],"bill":2},{"id":4,"name":"Nils Lindqvist","born":"2010-02-27","stay":{"arrival":"2027-02-25","departure":"2027-03-01"},"first_room":3,"changes":[],"bill":2},{"id":5,"name":"Paolo Bassi","exemption":"Lives in Venice","stay":{"arrival":"2027-02-27","departure":"2027-03-01"},"first_room":5,"changes":[],"bill":3}],"lettings":[{"room":1,"price":160.00,"is_split":false},{"room":2,"price":190.00,"is_split":false},{"room":3,"price":130.00,"is_split":false},{"room":5,"price":85.00,"is_split":false}],"extras":[{"id":1,"name":"Breakfast","quantity":14,"price":12.00,"guest":1},{"id":2,"name":"Water taxi","quantity":1,"price":120.00,"guest":3},{"id":3,"name":"Prosecco","quantity":3,"price":24.00}],"bills":[{"id":1,"payer":"Claire Moreau","address":"","paid":0.00},{"id":2,"payer":"Astrid Lindqvist","address":"","paid":0.00},{"id":3,"payer":"Paolo Bassi","address":"","paid":0.00}],"moved":[],"order":[]},{"stet_version":2,"id":4,"name":"Friends from Porto","guests":[{"id":1,"name":"Inês Duarte","stay":{"arrival":"2027-02-27","departure":"2027-03-05"},"first_room":4,"changes":[],"bill":1},{"id":2,"name":"Marta Reis","stay":{"arrival":"2027-02-28","departure":"2027-03-05"},"first_room":4,"changes":[],"bill":2},{"id":3,"name":"Rui Costa","stay":{"arrival":"2027-03-02","departure":"2027-03-04"},"first_room":4,"changes":[],"bill":3}],"lettings":[{"room":4,"price":175.00,"is_split":true}],"extras":[],"bills":[{"id":1,"payer":"Inês Duarte","address":"","paid":0.00},{"id":2,"payer":"Marta Reis","address":"","paid":0.00},{"id":3,"payer":"Rui Costa","address":"","paid":0.00}],"moved":[],"order":[]},{"stet_version":2,"id":5,"name":"Okafor family","guests":[{"id":1,"name":"Ngozi Okafor","stay":{"arrival":"2027-03-03","departure":"2027-03-07"},"first_room":1,"changes":[],"bill":1},{"id":2,"name":"Chidi Okafor","born":"2013-12-01","stay":{"arrival":"2027-03-03","departure":"2027-03-07"},"first_room":1,"changes":[],"bill":1}],"lettings":[{"room":1,"price":160.00,"is_split":false}],"extras":[],"bills":[{"id":1,"payer":"Ngozi Okafor","address":"","paid":0.00}],"moved":[],"order":[]}],"last_party_number":5,"handovers":{},"samples":[1,2,3,4,5],"are_rates_confirmed":false}