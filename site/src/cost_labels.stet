// What a tour's three costs are called, in its form and in an edit's figures.
pub const fee = "Fee per half-day"
pub const travel = "Travel, round trip"
pub const night = "Lodging per night"
