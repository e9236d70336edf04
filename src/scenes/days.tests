// The reports that the scenes pack, and some of the messages that they become.

pub const example_layout: Str = embed "../../example/layout.txt"

pub const day1: Str = embed "../../example/day1.txt"

pub const day2: Str = embed "../../example/day2.txt"

pub const tensioner = "fault vehicle=T2 state=watching "
  + "note=\"Left track tensioner is weeping oil, topped up at noon\"\n"

pub const drifting = "weather time=18:00 temp=-34.0 wind=18 sky=drifting\n"

pub const sastrugi =
  "remark note=\"Sastrugi up to a metre high for the last 20 km. Everyone is well.\"\n"

pub const day2_waiting =
  "report 2027-01-08\nimportant {tensioner}routine {drifting}routine {sastrugi}"

pub const stuck = "urgent fault vehicle=T3 state=stopped note=\"Broke through a snow bridge and is "
  + "resting on its blade. The driver is unhurt. We need both other tractors and the long cable to "
  + "winch it out.\"\n"

pub const flagged = "remark note=\"Flagged a crevasse\"\n"

pub const day0 = "report 2027-01-06\n{flagged}"
  + "position time=18:00 lat=-70.7012 lon=134.4410 altitude=2505 km=508.2\n"
  + "{stuck}{flagged}fuel litres=unknown vehicle=T3\n"

pub const day0_waiting = "report 2027-01-06\nroutine {flagged}{stuck}routine {flagged}"
  + "important fuel vehicle=T3 litres=unknown\n"

pub const day3 = "report 2027-01-09\nposition km=811.0\n"

pub const that_is_all = "# Late: that is all.\n"

pub const more_to_come = "# Late: more to come.\n"

// ## Messages of the first version

pub const day1_in_full =
  "1/1:nuSVX6HJsl0jC0S!00pZ2iaqh1-vZn2lf5x+B!143zxFrdo2!245xjFdth2!34BhrbP!47532"
    + "Left_track_tensioner_is_weeping_oil,_topped_up_at_noon;!5BpZ2uJR3oGHjC\n"

pub const day2_first_half =
  "1/2:n6Oks6HJsl0jC0j!00pZ2ccZi1jtYm2jq5bWE!56372Alternator_failed,_need_a_"
    + "spare;!143tqFnko2!245jbFZ+h2!34BZZZO!47532Left_track_tensioner_is_weeping_oil,_topKRyFo\n"

pub const day2_second_half =
  "2/2:n6Oks6HJsl0jC0iped_up_at_noon;!6BpZ2gLd17!7E2Sastrugi_up_to_a_metre_"
    + "high_for_the_last_20_km._Everyone_is_well.;IxbSe\n"

pub const day2_rationed =
  "1/1:rsO9+6HJsl0jC0a!00pZ2ccZi1jtYm2jq5bWE!56372Alternator_failed,_need_a_"
    + "spare;!143tqFnko2!245jbFZ+h2!34BZZZOKXLaA\n"

// These two are differences from day1.
pub const day2_rationed_differences =
  "1/1:uRZZenuSVX0jC0g!0F0yXFqYX1XBjX2!56372Alternator_failed,_need"
    + "_a_spare;!1J0e7-6!2M0m8-6!34BZZZO!4S!6W10q1F7rzTKH\n"

pub const day3_catching_up =
  "1/1:CALgjnuSVX0jC0+!000000-wF!)207E2Sastrugi_up_to_a_metre_high_for_the_"
    + "last_20_km._Everyone_is_well.;pA1ps\n"
