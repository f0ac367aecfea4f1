// The layout of the picture at the top of the page: each instructor's day, and the merged one
// between them. Everything is measured in minutes from the start of the day.
import ./day { Day }
import ./merge { Merge }
import ./pair { Entry, Side, sections_of }
import ./timetable { Break }

pub data Block { entry: Entry, from: Int, to: Int }

pub data Lane { blocks: List<Block>, pauses: List<Break>, length: Int }

// A ribbon carries a section from its version into the lesson.
pub data Ribbon { source: Block, target: Block, is_shared: Bool }

// A thread joins the halves of a pair that's still open.
pub data Thread { left: Block, right: Block }

pub data Weave {
  left: Lane,
  merged: Lane,
  right: Lane,
  ribbons: List<Ribbon>,
  threads: List<Thread>,
  // The minutes that the picture covers, which is the day or the longest lane.
  span: Int,
}

pub fn Weave.new(merge: Merge) -> Weave {
  (left, right) =
    (lane_of(merge.entries(:left), merge.day), lane_of(merge.entries(:right), merge.day))
  merged = lane_of(merge.lesson(), merge.day)

  originals = left.blocks + right.blocks
  var ribbons = List<Ribbon>(), threads = List<Thread>()
  for row in merge.pairs {
    sources = originals.filter(block => row.has(block.entry.id))
    if row.is_open() and sources is [one, other] {
      threads.push(Thread { left: one, right: other })
    }

    is_shared = row.is_shared()
    for source in sources {
      id = row.lesson_id(source.entry.id)
      target = merged.blocks.first_where(block => block.entry.id == id) else continue
      ribbons.push(Ribbon { source, target, is_shared })
    }
  }

  span = max(max(left.length, right.length), max(merged.length, merge.day.end - merge.day.start))
  Weave { left, merged, right, ribbons, threads, span }
}

fn lane_of(entries: [Entry], day: Day) -> Lane {
  planned = timetable.plan(sections_of(entries), day)
  var blocks = List<Block>()
  for at, slot in planned.slots {
    blocks.push(Block {
      entry: entries[at],
      from: slot.start - day.start,
      to: slot.end() - day.start,
    })
  }

  pauses = planned.slots
    .filter_map(slot => slot.pause)
    .map(pause => Break { ..pause, start: pause.start - day.start })
  Lane { blocks, pauses, length: planned.length }
}

// The minutes from one label to the next, which are more when there would be many labels.
pub fn Weave.hour_step(self) -> Int { 60 * @span.ceil_div(8 * 60) }

// The times of day to label, which are on the hour.
pub fn Weave.hours(self, day: Day) -> List<Int> {
  first = 60 * day.start.ceil_div(60)
  List.filled_by(9, count => first + count * @hour_step()).filter(time => time <= day.start + @span)
}
