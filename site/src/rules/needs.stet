// The first rule: nothing is used before it's taught.
import ./section { Section }

// The section at `position` needs what has the key `name`, and no earlier section provides it.
pub type Gap { pub position: Size, internal name: Text }

// What the section lacks, in each way that it lists it.
pub fn Gap.need_in(self, lesson: [Section]) -> List<Text> {
  lesson[@position].some_needs_as_typed([@name])
}

// The rule as the brief words it. The claims of the other rules are stated in its terms.
pub spec fn is_provided_before(lesson: [Section], position: Int, name: Text) -> Bool {
  any earlier in 0..lesson.size { earlier < position and lesson[earlier].provides.has(name) }
}

pub spec fn is_in_teaching_order(lesson: [Section]) -> Bool {
  every position in 0..lesson.size {
    every name in lesson[position].needs { is_provided_before(lesson, position, name) }
  }
}

pub spec fn is_gap(lesson: [Section], position: Int, name: Text) -> Bool {
  0 <= position < lesson.size
    and lesson[position].needs.has(name)
    and not is_provided_before(lesson, position, name)
}

pub fn gaps(lesson: [Section]) -> List<Gap> {
  claim result.is_empty() == is_in_teaching_order(lesson)
  claim every gap in result {
    gap.position < lesson.size
      and lesson[gap.position].needs.has(gap.name)
      and not is_provided_before(lesson, gap.position, gap.name)
  }

  claim every position in 0..lesson.size {
    every name in lesson[position].needs {
      is_provided_before(lesson, position, name) or result.has(Gap { position, name })
    }
  }

  var found = List<Gap>()
  for position, section in lesson {
    for name in section.needs {
      if first_provider(lesson[..position], name) is none { found.push(Gap { position, name }) }
    }
  }

  found
}

pub fn first_provider(lesson: [Section], name: Text) -> Int? {
  lesson.find_where(section => section.provides.has(name))
}
