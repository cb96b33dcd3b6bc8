fn declared(whole: Str, parts: [Text]) -> Text { breakdown_of(whole, parts, ["North"]).equation() }

expect declared(each("", " group "), [" north", "Far  South"]) == "Group = North + Far South"
expect declared("NORTH", ["City", "Country"]) == "North = City + Country"
expect declared("North", ["North", "City"]) fails Refusal.whole_as_part
expect declared("West", ["City", "west"]) fails Refusal.whole_as_part
expect declared(each("North", "Group"), [each("Group", " "), "City"]) fails Refusal.group_as_part
expect declared("Group", ["North", "north"]) fails Refusal.repeated
expect declared("Group", ["Asia–Pacific", "North", "asia-pacific"]) fails Refusal.repeated
expect declared("Group", ["North"]) fails Refusal.too_few
expect declared("Group", []) fails Refusal.too_few
