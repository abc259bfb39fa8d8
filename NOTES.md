# Notes

## Open questions about the spec
- **What is a lap?** "Half a lap away" is the other face, so a lap is taken to be the whole trip
  over both faces: twice the length of the cloth.
- **What dips?** The needle does, and the snail stays where she is, so she can watch her own side
  while her thread runs underneath. A separate command takes the snail herself through.
- **When is a motif "good"?** The server can't judge art. It's good when two snails, one on each
  face, have each sewn some of it and each give their side a name.
- **Is adding to another's work, or redyeing it, unpicking?** It's taken not to be. So nothing can
  remove a vandal's thread but the vandal, and the spec has no moderator.

## Rules that must always hold
1. Every stitch and its reverse agree: what I sew here is there half a lap away, flipped edge for
   edge, in the same thread.
2. Crawling straight on takes me over both faces and home.
3. Nobody can unpick my stitches or untie my knots but me.
4. Whatever I was told is done survives a restart.
5. The ancient snail changes only the color of thread, and only of old thread.
6. An earlier lap always unrolls as it looked then.
7. A motif takes two different snails, who have each worked on it from their own face.
