# Reviews

## 2027-01-08, of 6e7d5ff

Positions are centers in millimeters, as (right, up).

I built the page and drove it in Chromium, by mouse on a desktop and by touch at the sizes of two phones and a tablet.

- On 300 random sets, many with pieces at the walls or at their largest or smallest, I compared the page with a separate exact model. The shadow, soft edge and glare widths, the spot's counts and the edge rays' dots all agreed.
- I took 200 random steps in the shoot, with 25 reloads, and nothing was lost. Two tabs kept one shoot, even when both pressed "Move the stands", or one opened the next brief during the other's drag.
- I tried Escape on a handle, a saved set that can't be read, her own set in two tabs, and cards that lie flat, touch each other or block the lens. The page logged no error.

### Bugs, worst first

**1. On a phone, the stage and the piece that she's holding jump up and down, and "Done" flickers.**

- Input: a 390 × 844 touch screen, scrolled so that the task and the stage both show. In passage 6, drag the black card from (-520, 120) to (-240, 180). Keep the finger down, and move it one pixel right and left a few times.
- Right: the stage stays put, the card stays 18 cm up, and the task stays done. The finger hasn't moved up or down.
- Seen: at each move the stage jumps 23 px, and the card goes from 18 cm up ("Done", soup at 52%) to 25.6 cm up ("the soup is down to 41%") and back. Lifting the finger on the right place can leave the card 7.6 cm too high, and the task not done.
- Passages 4, 5 and 7 flicker too, and in passage 3 the window jumps once. At 360 × 740, dragging passage 4's camera level from (120, 560) to (360, 560) throws it between 47.8 and 60 cm up. Passage 3 didn't jump with the task scrolled out of sight.

**2. Measuring a spot in a second tab throws away her own set.**

- Input: open passage 8 in two tabs. In the first, drag the window to (-400, 450) and the camera to (400, 300). In the second, only press the table, at 30 cm right. In the first, reload and open passage 8, or turn to passage 7 and back.
- Right: the window and the camera are where she put them. README.md says that her set is kept until Reset or New setup, or until another tab changes it, and the second tab moved no piece.
- Seen: they're back at (-330, 330) and (250, 490), with no warning and no way to get her set back.

**3. A black card just behind the white one puts out all of its fill.**

- Input: passage 8 as it opens, with the white card at (380, 120) and the spot at 20 cm right. Switch on the black card, and drag it to (382, 120), on the side that's away from both the window and the spot.
- Right: the spot still reads 9%, with 16 fill rays, as it does with the black card at (383, 120) or (420, 120). README.md says that a card stops light along its middle, and this one is in the way of neither the window's light nor the fill.
- Seen: the spot reads 0%, the fill rays and the card's glow go, and the picture's shadow darkens. It's the same at (381, 120).

### For the owner to decide

These follow from what README.md or a ticket says, but could mislead her.

- **The light's band contradicts "Clear shot".** In "Noon sun", move a 6 cm lamp to (290, 280). The checklist says that 0 cm is hidden, and "Met". But the picture has a black stripe right across it, and is described as "The lamp is between the camera and the soup." The last ticket mended this for cards alone.
- **A white card that lies on the table reads as a shadow.** In passage 8, drag it to (-300, 120) and tilt it to 90°, so that it lies flat under the window. The spot at 30 cm left goes from "Full light" and 90% with no card to "Full shadow" and 0%. The shadow's width goes from 12 to 36.5 cm, and the picture has a dark band where the lit card lies.
- **The picture's description leaves out a card that blocks the lens.** In passage 8, put a 30 cm black card at (170, 330), tilted -60°. The picture shows no soup, but a screen reader is told "A bowl of soup with no shine".
- **"Soft edge" adds up both sides of the bowl.** In passage 2, a 30 cm light at (0, 330) gives two edges of 13.5 cm. The page says "The soft edge is 27 cm wide" and "Done", though the task asks for an edge of 25 cm.
