// The words of each passage.
import ../rules/scene { sample_count }
import ../shoot/brief { Brief }
import ../wording { centimeters }
import ./feedback
import ./lesson { Lesson }

pub view Passage(lesson: Lesson) {
  match lesson {
    :spot => {
      <p>
        "Light stands are heavy, so it pays to know what the light will do before you move one. Here's the set from the side, with the bowl cut in half."
      </p>
      <p>
        "Imagine being a crumb on the table, looking up at the window. We've marked {sample_count} points on the glass. The "
        <em class="direct">"gold rays"</em>
        " reach you, and the "
        <em class="stopped">"dashed ones"</em>
        " run into the dish. A shadow is only a place that can't see the light."
      </p>
    }
    :size => {
      <p>
        "This is a bare lamp. It's so small that nearly every spot sees all of it or none of it, and the shadow ends like a knife cut."
      </p>
      <p>
        "A big light sinks behind the rim slowly, as the sun does behind a hill. The stretch of table that sees only part of it is the shadow's "
        <em class="soft">"soft edge"</em> ", which is marked in orange. The two bold "
        <em class="direct">"edge rays"</em>
        " run from the ends of the light, over the rim, and land where the soft edge starts and stops."
      </p>
    }
    :distance => {
      <p>
        "This window is close to the bowl, and its shadow has a long, gentle edge. But the stylist needs room to work, and asks you to pull it back."
      </p>
      <p>
        "It'll be the same size and at the same angle, only twice as far away. Make your guess before you lift anything."
      </p>
    }
    :shine => {
      <p>
        "Soup is wet, so it's a mirror as well as a meal. To find out what it mirrors, work backward."
      </p>
      <p>
        "Each "
        <em class="traced">"blue trace"</em>
        " leaves the camera, meets the soup, and bounces off at the same angle. Most end in the dark room. One that "
        <em class="glare">"ends on the light"</em>
        " turns pink, and that spot of soup shines."
      </p>
    }
    :lamp => {
      <p>
        "The photographer has locked the tripod, and wants a glint on the soup. The lamp starts switched off, so you'll have to do the tracing in your head."
      </p>
      <p>
        "Follow the camera's view down to the soup and up again. All of those bounces together sweep out "
        <em class="traced">"a wedge of the room"</em>
        ", and only a lamp inside it can glare."
      </p>
    }
    :black_card => {
      <p>
        "A little shine looks fresh. This much is glare, and it washes the color out of the soup."
      </p>
      <p>
        "Look at where the "
        <em class="glare">"pink traces"</em>
        " land. Only the bottom of the window is mirrored, but all of it lights the soup. A black card stops every ray that touches it, so it can hide one part and leave the rest."
      </p>
    }
    :white_card => {
      <p>
        "The shadow beside the bowl would print nearly black. You don't need a second lamp. A white card catches light that has gone past the dish, and "
        <em class="fill">"scatters some back"</em> "."
      </p>
      <p>
        "It can only pass on what it gets, so it has to see the light and be seen from the shadow. Drag it by its middle, and tilt it by its ends."
      </p>
    }
    :free => {
      <p>"Everything moves now. Before you touch a piece, say what you think will happen."</p>
      <dl class="tips">
        <dt>"For a softer shadow"</dt><dd>"make the light bigger, or bring it closer."</dd>
        <dt>"For shine"</dt><dd>"put the light opposite the camera, at the same angle."</dd>
        <dt>"For less glare"</dt><dd>"hide the mirrored part of the light with a black card."</dd>
        <dt>"For a paler shadow"</dt>
        <dd>"stand a white card where it sees both the light and the shadow."</dd>
      </dl>
    }
    :shoot => {
      <p>
        "Real stands are heavy, so here you drag only a plan. The light won't change until you move the stands, and each piece that you move counts."
      </p>
    }
  }
}

pub fn task_of(lesson: Lesson, brief: Brief) -> Text {
  match lesson {
    :spot => "Slide the pin along the table to a spot that sees about half of the window."
    :size => "Pull a round handle on the lamp until the soft edge is {centimeters(feedback.wanted_soft_edge)} wide."
    :distance => "What will the shadow's edge be like when the window is twice as far away?"
    :shine => "Drag the camera until {centimeters(feedback.wanted_glare)} of the soup shines."
    :lamp => "Put the lamp where you think it will glare."
    :black_card => "Drag the black card to remove all the glare, but keep the light on the soup at {feedback.wanted_soup_percent}% or more."
    :white_card => "Where will the card light the shadow to an average of {feedback.wanted_fill_percent}%, without hiding or darkening the soup?"
    :free => "Light a bowl for the cover."
    :shoot => "{brief.title}. {request_of(brief)}"
  }
}

table request_of(brief: Brief) -> Str {
  :noon_sun       => "The photographer wants a crisp shadow and a small glint."
  :soft_and_matte => "The photographer wants a gentle shadow and no shine."
  :real_window    => "This window can't move, so tame it with the cards."
}
