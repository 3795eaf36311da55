// The paper side of the page, with the passages and their tasks.
import icons { Icon }
import widgets/tabs
import widgets/tooltips
import ../rules/scene { Shade }
import ../shoot/attempt
import ../shoot/bests { FewestMoves }
import ../shoot/checklist { Checklist }
import ../steady { RoomForReply }
import ../studio
import ./lesson { Answer, Lesson }
import ./passage { Passage, task_of }
import ./practice
import ./progress

pub view Book() {
  <article class="recipe light">
    <h1>"Lighting a Bowl of Soup"</h1>
    <tabs.Tabs
      id="passages"
      aria-label="Passages"
      items={Lesson.all}
      selected={studio.current}
      on.select={if value != studio.current { studio.open(value) }}
    >
      view label(item) { <PageNumber lesson={item}/> }
    </tabs.Tabs>
    <tabs.Panel id="passages">
      <h2>{studio.current.title}</h2>
      <Passage lesson={studio.current}/>
      if studio.is_shooting { <FewestMoves/> }
      <Task/>
    </tabs.Panel>
    <Footer/>
    <tooltips.Tooltips/>
  </article>
}

view PageNumber(lesson: Lesson) {
  number = Int(lesson) + 1
  is_finished = progress.has_finished(lesson)

  <span class.finished={is_finished} aria-hidden="true" data-tip={lesson.title}>"{number}"</span>
  <span class="sr-only">"{number}. {lesson.title}{if is_finished { ", done" } else { "" }}"</span>
}

view Task() {
  task record_progress {
    run while studio.is_done and not studio.is_shooting

    progress.record(studio.current)
  }

  <section class="task" class.done={studio.is_done} tabindex="-1">
    <h3>
      if studio.is_done {
        <Icon name={icons.check}/> "Done"
      } else if studio.is_guessing {
        "Guess first"
      } else {
        "Try it"
      }
    </h3>
    <p>{task_of(studio.current, attempt.shoot.brief)}</p>
    if studio.is_shooting {
      <Checklist brief={attempt.shoot.brief} now={attempt.now} earlier={attempt.was}/>
    }
    if studio.current is :free | :shoot { <CardSwitches/> }
    <div class="reply">
      if studio.is_guessing { <GuessButtons/> }
      <div id="feedback" role="status">{studio.verdict?.words else ""}</div>
      <RoomForReply lesson={studio.current}/>
    </div>
  </section>
}

view GuessButtons() {
  <div class="guesses">
    if studio.current == :distance {
      for answer in Answer.all {
        <button class="primary" on.click={practice.give_answer(answer)}>{answer.label}</button>
      }
    } else {
      <button class="primary" on.click={practice.make_guess()}>
        if studio.is_light_off { "Switch it on" } else { "Put the card there" }
      </button>
    }
  </div>
}

view CardSwitches() {
  for shade in Shade.all {
    <label>
      <input
        type="checkbox"
        role="switch"
        checked={studio.set.card(shade) is not none}
        on.change={studio.use_card(shade, checked)}
      />
      "Use the {shade.name} card"
    </label>
  }
}

view Footer() {
  <footer class="row">
    <button class="ghost" on.click={studio.start_over()}>"Reset"</button>
    if studio.is_shooting {
      <button class="end" class.primary={studio.is_done} on.click={studio.start_next()}>
        "Next brief" <Icon name={icons.arrow_right}/>
      </button>
    } else if studio.current.setups().size > 1 {
      <button class="ghost" on.click={studio.start_next()}>"New setup"</button>
    }
    if studio.current.next() is some(next) {
      <button class="end" class.primary={studio.is_done} on.click={studio.open(next)}>
        "Next" <Icon name={icons.arrow_right}/>
      </button>
    }
  </footer>
}
