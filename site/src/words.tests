expect percent(1, 3) == "33%" and percent(2, 3) == "67%" and percent(0, 0) == "0%"
expect listed(["a", "b", "c"]) == "a, b and c" and listed(["a"]) == "a"

const paint = Holdup { trade: :paint, floor_days: 1, crew_days: 0 }
const screed = Holdup { trade: :screed, floor_days: 0, crew_days: 1 }

expect verdict([]) == "Nobody held anyone up"
expect verdict([screed, paint]) == "Screed and Paint tied for setting the pace"
expect evidence(paint) == "Floors stood empty for 1 floor-day waiting for the painters."
expect evidence(screed) == "The trades behind the screeders lost 1 crew-day."
expect evidence(Holdup { ..paint, floor_days: 0 }) == "No day was lost waiting for the painters."
