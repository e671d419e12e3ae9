import ./fixtures { on, open, open_between, range, workdays }

expect [0, 5, 540, 720, 750, 1439, 1440, 1530].map(time_text)
  == ["midnight", "12:05 am", "9 am", "noon", "12:30 pm", "11:59 pm", "midnight", "1:30 am"]

expect hours_text(open(18, 2)) == "6 pm–2 am" and hours_text(open(0, 0)) == "Open 24 hours"
expect adjustment_text(open_between(10, 16)) == "Open 10 am–4 pm"
expect weekdays_text([:friday, :monday, :tuesday, :wednesday]) == "Mon–Wed, Fri"
expect weekdays_text(Weekday.all) == "Every day"
expect day_text(on("2026-12-25"), on("2027-01-09")) == "Fri, Dec 25"

expect when_text(range("2026-01-02", "2027-03-05"), workdays, on("2027-01-09"))
  == "Mon–Fri · Jan 2, 2026 – Mar 5"
