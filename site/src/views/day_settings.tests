import test_tabs { BrowserTab, css, open_tab }
import ./page_steps { open_mayas_way }

with test_tabs

fn open_day_form() -> BrowserTab {
  tab = open_mayas_way(:timetable)
  tab.click("Change the day")
  tab
}

test "a new day lays the lesson out again" {
  tab = open_day_form()
  tab.type("Starts at", "13:00")
  tab.type("Ends by", "17:30")
  tab.type("Longest stretch (min)", "120")
  tab.type("Each break (min)", "10")
  tab.click("Stop for lunch")
  tab.click("Save")

  // The stretches are 95, 95 and 65 minutes.
  expect tab.texts(css(".slot .pause .clock")) == ["14:35", "16:20"]
  expect tab.texts(css(".totals strong")) == ["4 h 35 min, 13:00 to 17:35"]
  expect tab.texts(css(".slot .late strong")) == ["Wrap-up"]
  expect tab.is_visible(
    "13:00 to 17:30. A break of 10 min comes before a stretch would pass 120 min."
  )
}

test "lunch can be moved and shortened" {
  tab = open_day_form()
  tab.type("Lunch around", "11:30")
  tab.type("Lunch (min)", "30")
  tab.click("Save")
  expect tab.texts(css(".slot .pause > *"))[3..6] == ["11:35", "Lunch", "30 min"]
}

test "a day that makes no sense is refused, and Cancel keeps the old one" {
  (field, typed, message) = each(
    ("Ends by", "09:00", "The day has to end after it starts."),
    ("Starts at", "", "Give the start a time."),
    ("Lunch around", "16:00", "Put lunch within the day, or turn it off."),
    ("Each break (min)", "0", "A break has to be from 1 to 1440 minutes."),
    ("Longest stretch (min)", "", "A stretch has to be from 1 to 1440 minutes."),
  )
  tab = open_day_form()
  tab.type(field, typed)
  tab.click("Save")
  expect tab.texts(css("dialog .alert")) == [message]
  tab.click("Cancel")
  expect tab.texts(css(".totals strong")) == ["5 h 15 min, 09:00 to 14:15"]
}

test "the form opens on the day as it was set, so saving it again changes nothing" {
  tab = open_day_form()
  tab.type("Starts at", "09:30")
  tab.type("Ends by", "16:00")
  tab.type("Longest stretch (min)", "75")
  tab.type("Each break (min)", "10")
  tab.type("Lunch around", "12:30")
  tab.type("Lunch (min)", "50")
  has_lunch = each(true, false)
  if not has_lunch { tab.click("Stop for lunch") }
  tab.click("Save")

  tab.click("Change the day")
  tab.click("Save")
  summary = "09:30 to 16:00. A break of 10 min comes before a stretch would pass 75 min."
  expect tab.texts(css(".summary"))
    == [if has_lunch { "{summary} Lunch takes 50 min, around 12:30." } else { summary }]
}
