fn on(text: Str) -> Date { Date.parse(text) else panic("that's a date") }

expect day_text(on("2027-04-04")) == "Sun, Apr 4"
expect span_text(on("2027-04-05"), on("2027-04-05")) == "Apr 5, 2027"
expect span_text(on("2027-04-05"), on("2027-04-09")) == "Apr 5–9, 2027"
expect span_text(on("2027-04-29"), on("2027-05-03")) == "Apr 29 – May 3, 2027"
expect span_text(on("2027-12-20"), on("2028-01-04")) == "Dec 20, 2027 – Jan 4, 2028"
