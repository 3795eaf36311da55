// Her fewest moves for each brief. The browser keeps them from one visit to the next.
import json { Json }
import storage
import ./brief { Brief }

// The keys are the briefs' names, so that adding or reordering briefs loses nothing.
data Bests { moves: Map<Text, Size> = Map() }
Bests is Json

fn Bests.record(edit self, name: Str, moves: Size) {
  claim @moves.get(name) == min(moves, (old @moves).get(name) else moves)
  claim every other: Text {
    other == name or @moves.get(other) == (old @moves).get(other)
  }

  @moves[name] = min(moves, @moves.get(name) else moves)
}

live kept = storage.slot("fewest-moves", Bests {})

pub live are_all_done = Brief.all.all(brief => best_for(brief) is not none)

fn best_for(brief: Brief) -> Size? { @kept.value.moves.get(brief.name) }

pub fn record(brief: Brief, moves: Size) { @kept.change(it => it.record(brief.name, moves)) }

pub view FewestMoves() {
  <section class="bests">
    <h3>"Your fewest moves"</h3>
    <dl>
      for brief in Brief.all {
        <div>
          <dt>{brief.title}</dt>
          <dd>
            if best_for(brief) is some(moves) {
              {moves.with_noun("move", "moves")}
            } else {
              "Not yet"
            }
          </dd>
        </div>
      }
    </dl>
  </section>
}
