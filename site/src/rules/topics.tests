import ./helpers { essential, section_of }

const welcome = section_of("Welcome", 10)
const loops = section_of("Loops", 30, gives: "loops, variables")
const scripts = section_of("Scripts", 30, gives: "scripts, variables, run.sh", needs: "loops")
const drill = section_of("Drill", 10, needs: "run.sh")

test "a topic takes all that rests on it, however indirectly, and passes over the rest" {
  expect topic_cuts([loops, scripts, welcome, drill]) == [[0, 1, 3], [1, 3]]
}

test "a section stays if another provides what it needs, but only if that one comes earlier" {
  expect topic_cuts([loops, loops, scripts]).is_empty()
  expect topic_cuts([loops, scripts, loops]) == [[0, 1]]
}

test "a topic isn't offered if it's one section, has an essential one, or is the whole lesson" {
  expect topic_cuts([]).is_empty() and topic_cuts([welcome, loops]).is_empty()
  expect topic_cuts([welcome, loops, scripts, essential(drill)]).is_empty()
  expect topic_cuts([welcome, essential(loops), scripts]).is_empty()
  expect topic_cuts([loops, scripts, drill]) == [[1, 2]]
}

test "an idea is lost once, when the last section that teaches it goes, and a file never is" {
  expect lost_ideas([loops, scripts, drill], [1, 2]) == ["scripts"]
  expect lost_ideas([loops, scripts, drill], [0, 1, 2]) == ["loops", "variables", "scripts"]
  expect lost_ideas([loops, scripts, loops], [0, 1]) == ["scripts"]
}
