const years: List<Text> = ["2001", "2002", "2003", "2004", "2005", "2006"]

fn across(width: F64) -> Area { Area { left: 0.0, top: 0.0, width, height: 100.0 } }

expect across(600.0).thinned(years) == years
expect across(150.0).thinned(years) == ["2001", "", "2003", "", "", "2006"]
expect clipped("Février 2026") == "Février 2026"
expect clipped("Décembre 2026") == "Décembre 20…"
