// Which tasks she has done. The browser keeps this from one visit to the next.
import storage
import ./lesson { Lesson }

// These are the passages' names, so that adding or reordering passages loses nothing.
live finished = storage.slot("finished-passages", List<Text>())

pub fn has_finished(lesson: Lesson) -> Bool { @finished.value.has(lesson.name) }

pub fn record(lesson: Lesson) {
  @finished.change(names => if not names.has(lesson.name) { names.push(lesson.name) })
}
