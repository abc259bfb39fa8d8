# Notes

## Rules that must always hold
1. Every stitch and its reverse agree: what I sew here is there half a lap away, flipped edge for
   edge, in the same thread.
2. Crawling straight on takes me over both faces and home, whatever is left on my spool.
3. My work is mine, whatever others have sewn or tied. A stitch that I'm told is sewn is mine on
   both faces, and no other snail's knot stops me tying my own. Each stays until I take it out,
   which nobody else can do, and nobody else can work in my name. Adding to my work, sewing over it
   and redyeing it aren't unpicking. There's no moderator, and thread doesn't wear away.
4. Whatever I was told is done survives a restart. So once I'm told my new name, it wakes my snail
   with my password until I rename again.
5. The ancient snail changes only the color of thread, and only of old thread.
6. An earlier lap always unrolls as it looked then.
7. A motif takes two different snails, who have each worked on it from their own face. Once it's
   named, it never changes.
8. Only my password wakes my snail, and no reply gives it away. Whatever others have sewn, tied or
   named, it gets a welcome, or tells me to try again later.
9. Once I'm welcomed, nothing sent on an earlier connection of mine changes anything.
10. No two snails ever have the same name at once, and a refused `rename` changes nothing.
11. `news` tells me each piece of my news exactly once. No full reply, restart or other snail's
    asking drops or repeats any.
12. `news` and `go` change no stitch, knot, offer or motif.

## Other rules
These are the ones that neither SPEC.md nor README.md gives.

### Lines and connections
- A line of moves is done whole or not at all, so one that goes over the edge does nothing. Nor does
  one with a typed stitch, such as `x`, that the spool can't cover.
- A command that takes nothing, such as `look` or `quit`, ignores the rest of its line.
- A notice begins with `* `, and a blank line ends each notice and reply. A client that's 32 notices
  behind misses the later ones.
- A guest's connection is closed after a wrong password, a line that's no command, or 5 idle
  minutes.
- Only a snail who's connected is seen or felt. Waking her again ends her earlier connection, within
  a second on a quiet server.
- A line from her earlier connection is either done before her welcome, which then shows it, or
  never. If it's still being saved after 30 seconds, she's told to try again. A `wake` that was held
  up doesn't take her from a later one.

### Names
- A name is 2 to 16 letters, in any case. A password is 8 characters or more. After five wrong ones,
  an address has to wait before it tries that name again.
- Snails hatch in pairs, one directly beneath the other.
- Others see a snail's new name wherever they meet her, her thread, her knots or her waiting offer,
  and get no notice of it. Whoever takes her old one gets none of her work, news or notices.

### Crawling and sewing
- A step leaves its stitch on the spot where it ends. The needle dips, and the snail stays where she
  is.
- When a crawl runs out of thread, the reply names the first spot left unsewn, once, just after
  "You are at …".
- `go` crawls the shorter way along her row, east if they're equal, and then north or south. For
  tugs and the limit on lines, it's that crawl. A missing, malformed or off-ribbon spot refuses the
  whole line.
- Each snail's stitch costs one from her spool, and counts toward her motifs, even where others have
  the very same one. Sewing a stitch that she already has does nothing, and needs no thread.
- `unpick` takes her stitches from both faces, and winds them back onto her spool.
- Old Selvage crawls east along the middle row, and only while the server runs. She dyes from edge
  to edge and through the cloth, each thread by its own age, buried or not. That never changes which
  lies on top. A season is 3 laps: celadon, honey, bracken and then dusk.

### What a snail sees
- Where several snails have a stitch, the one sewn last shows, from either face. Unpick it, and the
  one before shows.
- Threads share a spot: `/` and `\` show as `x`, `-` and `|` as `+`, and any other mix as `*`. A
  cross sewn from this face hides whatever other thread is there. The color is that of one thread
  that shows, and one sewn from this face comes first.
- Such a cross hides a spot's knots only if both of its showing threads are later than every knot
  now there. The notes can still be read. Where the cross and the knot are both from before there
  was news, their order isn't known, and `o` shows.
- `feel` gives a line for each snail's thread, latest first. After five for one stitch, it gives
  that stitch's mark and the count left, as in `- and 2 more`.
- `look` and `read` give a spot's knots latest first. After three, they give the count left, as in
  `And 2 more at 30,5.` `read` reaches 5 steps.
- An unrolled ribbon shows thread and knots, but not snails or notes.

### Motifs
- A motif runs 7 steps each way from where the first snail named it. Each maker needs 8 stitches
  there, sewn through from her own face, and a cross counts as two. The second stands within it, on
  the other face. Of two offers that are as near, she answers the western one, and then the one
  whose maker's name now sorts first. A snail has one offer at a time.
- Naming a motif doesn't lock its cloth. Its pictures are from when it was named.
- A name for a side that's too long or unprintable is refused for that, even if it also holds `"`.

### News
- News is what other snails have done that she hasn't yet heard by `news`, connected or not:
  stitches and knots by her work, a waiting offer that she could answer with her work by going
  there, and a motif that answered her offer. Whatever has since been unpicked, untied, replaced or
  answered isn't news, and nor is dyeing.
- For each thing, her work is her stitches and knots that were there before it, and still are. By
  her work is within 3 steps on either face, as `unpick 3` measures.
- An offer isn't news while its maker has too few stitches left there. If she sews enough again,
  it's news to those who haven't heard it. Naming a side again makes a new offer, even in the same
  words.
- `news` goes in the order that things happened. A sewer's stitches share a line for each 60-step
  panel that she stood in. A reply stops just before the first thing that needs an eleventh line,
  says "There's more news.", and the next goes on from there. A large count has commas, as a spool's
  does.
- News is heard once its reply is saved, even if the connection or the server then fails before it
  arrives. `news again` repeats it word for word, even if a snail in it has since renamed, and marks
  nothing.
- If she has news when she wakes, the welcome's last line says so. Waking marks nothing as heard.

### Quotas
- A snail has 2,000 stitches and 50 knots on the ribbon at once, and 100 motifs. A line is 1,024
  bytes, a note 200 characters and a motif's name 40. There's room for 100,000 snails.
- After a burst of 200 lines, a client is slowed to 10 a second. A long line counts as one for each
  whole lap that it crawls, and ten `unpick`s count as a lap.
- Quotas and the limit on lines stay with the snail, so neither waking nor `rename` renews them. She
  may rename as often as she likes, and it doesn't count as a hatching.
