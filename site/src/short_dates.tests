expect without_middle("September 2026") == "September 2026"
expect without_middle("25 décembre 2026") == "25 déce…e 2026"
expect without_middle("Week of 16 June") == "Week o…16 June"
expect without_middle("March 12th of 2026") == "March …f 2026"
expect without_middle("Distance 1,200.25 km") == "Di…1,200.25 km"
expect without_middle("202606121030451") == "202606121030451"
expect shortened(["Week of 2 June", "Week of Mon 2 June"]) == ["Week of 2…", "Week of Mon 2…"]

expect shortened(["Week beginning 7 September 2026", "Week beginning 14 September 2026"])
  == ["…beginning 7…", "…beginning 14…"]
