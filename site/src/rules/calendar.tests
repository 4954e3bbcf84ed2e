expect year_name(0) == "Year 1"
expect year_name(1000 * year - 1) == "Year 1,000"
expect year_name(1000 * year) == "Year 1,001"

expect day_name(0) == "1 January"
expect day_name(59 * day - 1) == "28 February"
expect day_name(3 * year + 59 * day) == "1 March"
expect day_name(year - 1) == "31 December"

expect clock_face(day - 1) == "23:59:59"
expect clock_face(9 * day + 4 * hour + 5 * minute + 6 * second) == "04:05:06"
