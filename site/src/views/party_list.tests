import test_tabs { css, open_tab, wait }
import ./screen_helpers { rows_of }

with test_tabs

// A test's clock starts on 1 March 2027.
test "the parties are listed with their totals, and today's checkout is first" {
  expect rows_of(open_tab("/"), "Parties") == [
    "Moreau reunion Claire Moreau, Léa Moreau, Astrid Lindqvist, Nils Lindqvist, Paolo Bassi | Leaving today | 22 Feb 2027 | 1 Mar 2027 | €58.00 | €2,578.00 | €2,578.00",
    "Friends from Porto Inês Duarte, Marta Reis, Rui Costa | In the house | 27 Feb 2027 | 5 Mar 2027 | €48.00 | €1,098.00 | €1,098.00",
    "Okafor family Ngozi Okafor, Chidi Okafor | Expected | 3 Mar 2027 | 7 Mar 2027 | €24.00 | €664.00 | €664.00",
    "Dr Novak Maja Novak | Left | 23 Feb 2027 | 26 Feb 2027 | €12.00 | €267.00 | Paid",
    "Tanaka honeymoon Yui Tanaka, Ren Tanaka | Left | 29 Jan 2027 | 4 Feb 2027 | €32.80 | €1,196.80 | Paid",
  ]
}

test "a party can be found by one of its guests" {
  tab = open_tab("/")
  tab.type("Find a party or a guest", "ines")
  wait(1s)
  expect tab.texts(css(".row-link")) == ["Friends from Porto"]
}

test "a page that's left open overnight moves on to the next day" {
  set_time_limit(2m)
  tab = open_tab("/")
  wait(24h)
  expect tab.has_text(css("hgroup"), "2 March 2027")
}
