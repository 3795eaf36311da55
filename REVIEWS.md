# Reviews

## 2027-01-08, of 6e7d5ff

Positions are centers in millimeters, as (right, up).

I built the page and drove it in Chromium, by mouse on a desktop and by touch at the sizes of two phones and a tablet.

- On 300 random sets, many with pieces at the walls or at their largest or smallest, I compared the page with a separate exact model. The shadow, soft edge and glare widths, the spot's counts and the edge rays' dots all agreed.
- I took 200 random steps in the shoot, with 25 reloads, and nothing was lost. Two tabs kept one shoot, even when both pressed "Move the stands", or one opened the next brief during the other's drag.
- I tried Escape on a handle, a saved set that can't be read, her own set in two tabs, and cards that lie flat, touch each other or block the lens. The page logged no error.

### Bugs, worst first

**1. On a phone, the stage and the piece that she's holding jump up and down, and "Done" flickers.**

- Input: a 390 × 844 touch screen, scrolled so that the task and the stage both show. In passage 6, drag the black card from (-520, 120) to (-240, 180). Keep the finger down, and move it one pixel right and left a few times.
- Right: the stage stays put, the card stays 18 cm up, and the task stays done. The finger hasn't moved up or down.
- Seen: at each move the stage jumps 23 px, and the card goes from 18 cm up ("Done", soup at 52%) to 25.6 cm up ("the soup is down to 41%") and back. Lifting the finger on the right place can leave the card 7.6 cm too high, and the task not done.
- Passages 4, 5 and 7 flicker too, and in passage 3 the window jumps once. At 360 × 740, dragging passage 4's camera level from (120, 560) to (360, 560) throws it between 47.8 and 60 cm up. Passage 3 didn't jump with the task scrolled out of sight.

**2. Measuring a spot in a second tab throws away her own set.**

- Input: open passage 8 in two tabs. In the first, drag the window to (-400, 450) and the camera to (400, 300). In the second, only press the table, at 30 cm right. In the first, reload and open passage 8, or turn to passage 7 and back.
- Right: the window and the camera are where she put them. README.md says that her set is kept until Reset or New setup, or until another tab changes it, and the second tab moved no piece.
- Seen: they're back at (-330, 330) and (250, 490), with no warning and no way to get her set back.

**3. A black card just behind the white one puts out all of its fill.**

- Input: passage 8 as it opens, with the white card at (380, 120) and the spot at 20 cm right. Switch on the black card, and drag it to (382, 120), on the side that's away from both the window and the spot.
- Right: the spot still reads 9%, with 16 fill rays, as it does with the black card at (383, 120) or (420, 120). README.md says that a card stops light along its middle, and this one is in the way of neither the window's light nor the fill.
- Seen: the spot reads 0%, the fill rays and the card's glow go, and the picture's shadow darkens. It's the same at (381, 120).

### For the owner to decide

These follow from what README.md or a ticket says, but could mislead her.

- **The light's band contradicts "Clear shot".** In "Noon sun", move a 6 cm lamp to (290, 280). The checklist says that 0 cm is hidden, and "Met". But the picture has a black stripe right across it, and is described as "The lamp is between the camera and the soup." The last ticket mended this for cards alone.
- **A white card that lies on the table reads as a shadow.** In passage 8, drag it to (-300, 120) and tilt it to 90°, so that it lies flat under the window. The spot at 30 cm left goes from "Full light" and 90% with no card to "Full shadow" and 0%. The shadow's width goes from 12 to 36.5 cm, and the picture has a dark band where the lit card lies.
- **The picture's description leaves out a card that blocks the lens.** In passage 8, put a 30 cm black card at (170, 330), tilted -60°. The picture shows no soup, but a screen reader is told "A bowl of soup with no shine".
- **"Soft edge" adds up both sides of the bowl.** In passage 2, a 30 cm light at (0, 330) gives two edges of 13.5 cm. The page says "The soft edge is 27 cm wide" and "Done", though the task asks for an edge of 25 cm.

## 2027-01-08, a second review, of e27a95f

The program hasn't changed since the review above, so I looked where that one didn't. I drove the built page in Chromium. Touch and high contrast were emulated, and not tried on a real device.

- On 150 random sets with cards, I compared the percentages with a separate, finer model. "Light on the soup" was always within 2 points. In 45 sets, some spot was more than 5 points out, and the worst were right beside the light or the white card.
- On 237 random sets with glare, I read the picture's pixels to see whether it showed.
- The shoot survived leaving the page, a move in another tab, and Back. With storage blocked or full, it went on working and said that it couldn't save.
- I tried scrolling by touch, a phone on its side, two fingers, letting go off the stage, switching off a card that's held, and every passage at 320 px. The page logged no error.

### Bugs, worst first

**1. On a phone, scrolling the page changes her set, if the swipe starts on a slider or the strip.**

- Input: a 390 × 844 touch screen, in passage 8 as it opens. Scroll down to the sliders, which lie between the stage and the picture. To go on to the picture, swipe straight up, starting near the right end of "Size of the light".
- Right: the page scrolls, and the window is still 30 cm across. She only scrolled.
- Seen: the page scrolls, and the window becomes 47.5 cm across. Two more such swipes, from the card's sliders, took the white card from 0° and 24 cm to 69° and 8 cm. All of that was saved over her own set, and was there after a reload. There's no undo.
- In the shoot, a scroll from that slider puts the window on the move sheet. A plain slider on a blank page jumps in the same way in Chromium, but here it costs her saved work.
- The strip does it to the spot. In passage 1, slide the pin to 36 cm right, for "Done". Then swipe down from the strip's left part, to scroll back to the task. The spot jumps to 31.5 cm left, and the task is back to "Try it". A scroll that happens to start at 36 cm right ticks the passage for her.

**2. On a small phone that's on its side, the stage fills the screen, and she can't scroll off it.**

- Input: a 667 × 375 touch screen, in passage 9, scrolled so that all of the stage shows. Swipe up or down on an empty part of it, to get to "Move the stands" or back to the brief.
- Right: the page scrolls, or leaves her a plain place to scroll it by. The stage is all that's on the screen.
- Seen: ten swipes, up and down and right across the screen, didn't move the page. They only moved the spot. The one way out that I found is an unmarked margin, 8 px wide, at the screen's edge.
- It's the same in passage 8, and at 640 × 360. At 740 × 360 the margin is 26 px, and at 844 × 390 it's wide enough to use.

### For the owner to decide

- **With a light high-contrast theme, the white card can't be seen.** With forced colors on, the room turns white. In passage 7 only the card's two handles show. The dotted borders and the row of 24 samples go too, and the bowl's shadow is paler than the light around it.
- **A low camera's picture can leave out a glint.** In passage 8, with no cards, put a 6 cm lamp at (-330, 223) and the camera at (372, 180). The stage marks glare and the figure is 1 cm, but the picture shows none. README.md calls it a sketch, but says that the glare's extent comes from the side view. Three more of the 237 sets showed almost none of their 1.5 cm, all with the camera under 22 cm up.
- **One press of "New setup" throws away her own set**, as README.md says. It doesn't ask, its name doesn't warn her, and there's no way back. Going round all three setups brings back the first as it opened, and not as she left it.
- **A black card that's drawn over the lamp's face can let all of its light by**, as README.md says. Put a 6 cm lamp at (0, 400), and a level black card at (0, 401). The soup reads 94%, and 24 gold rays come out of the card. At (0, 398) it reads 0%. It looks like a breach of the spec's first rule.
