// Which tasks she has done. The browser keeps this from one visit to the next.
import json { Json }
import storage
import ../shoot/bests
import ./lesson { Lesson }

// These are the passages' names, so that adding or reordering passages loses nothing.
data Finished { names: List<Text> = [] }
Finished is Json

live finished = storage.slot("finished-passages", Finished {})

pub fn has_finished(lesson: Lesson) -> Bool {
  if lesson == :shoot { bests.are_all_done } else { @finished.value.names.has(lesson.name) }
}

pub fn record(lesson: Lesson) {
  @finished.change(it => if not it.names.has(lesson.name) { it.names.push(lesson.name) })
}
