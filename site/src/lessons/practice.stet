// Her work in whichever of passages 1 to 8 she last opened. Nothing here is saved or read back
// unless the studio does it.
import ../arrangement { Arrangement, Change, Staging }
import ../rules/dragging { Grip }
import ../rules/placing
import ../rules/scene { Scene }
import ../rules/survey { Survey, nearest_spot_x }
import ./lesson { Answer, Lesson }

var passage = Lesson.spot
pub var arranged = laid_out(:spot, 0)

// The set as it stood when she made her guess, and her answer if there was a question.
var guessed_set: Scene? = none
pub var answer = Answer.same

// This has a name of its own so that the setup isn't worked out again as she drags.
live setup_number = @arranged.setup_number
live setup = @passage.setups()[@setup_number]
live is_guessing = @passage.asks_for_guess and @guessed_set is none

// Until the guess is made, the white card has no effect on the light, and our example is hidden.
pub live staging = if @is_guessing {
  Staging {
    arrangement: @arranged,
    standing: Scene { ..@arranged.set, white_card: none },
    is_guessing: true,
  }
} else {
  Staging { arrangement: @arranged, standing: @arranged.set, example: @setup.example }
}

// What a result is compared with: the setup with no cards, her guess and our example.
pub live bare = Survey(Scene { light: @setup.set.light, camera: @setup.set.camera })
pub live as_guessed = Survey(@guessed_set else @setup.set)
pub live as_in_example = Survey(@setup.example else @setup.set)

fn laid_out(passage: Lesson, setup_number: Int) -> Arrangement {
  start = passage.setups()[setup_number]
  Arrangement { setup_number, set: start.set, put_away: Map(), spot_x: start.spot_x }
}

fn lay_out(setup_number: Int) {
  @arranged = laid_out(@passage, setup_number)
  @guessed_set = none
}

pub fn open(chosen: Lesson) {
  @passage = chosen
  lay_out(0)
}

// What's saved may have been written by another version of the page, or by hand.
pub fn bring_back(saved: Arrangement) {
  @arranged = Arrangement {
    ..saved,
    setup_number: saved.setup_number.floor_mod(@passage.setups().size),
    set: placing.settled(saved.set),
    spot_x: nearest_spot_x(saved.spot_x),
  }
}

pub fn allows(grip: Grip) -> Bool {
  lesson.allows(@passage, grip) and not (@is_guessing and @passage == :distance)
}

// Returns false if the pieces or the spot were like that already. Starting afresh always counts.
pub fn make(change: Change) -> Bool {
  match change {
    :pieces(wanted) if wanted == @arranged => return false
    :pieces(wanted) => @arranged = wanted
    :spot(x) if x == @arranged.spot_x => return false
    :spot(x) => @arranged.spot_x = x
    :start_over => lay_out(@setup_number)
    :start_next => lay_out((@setup_number + 1) % @passage.setups().size)
  }

  true
}

pub fn make_guess() { @guessed_set = @arranged.set }

pub fn give_answer(answer: Answer) {
  @answer = answer
  make_guess()
}
