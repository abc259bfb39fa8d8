// What the server tells a newcomer. A blank line ends a reply, so these have none.

pub const greeting = """
  THE SNAILS' ENDLESS HEM
  One linen ribbon with a half twist in it, and the snails who embroider it.
    hatch NAME PASSWORD   become a new snail
    wake NAME PASSWORD    come back as yours
    unroll                see the whole ribbon
    help                  all the commands
  """

pub const first_steps = "Try: dip x e x ne x, and then: peek. In a terminal, try: view color"

pub const commands = """
  A lap is 480 steps, over both faces of the ribbon. The back of each stitch, and any
  thread that you run underneath, lies on top 240 steps away, flipped edge for edge.
  Coming and going
    hatch NAME PASSWORD   become a new snail
    wake NAME PASSWORD    come back as yours
    rename NAME           change your name, and keep your password and your work
    quit                  go to sleep where you are
  Crawling
    n ne e se s sw w nw   crawl a step, or many, as in: e 12
    go ALONG[,ACROSS]     crawl to a spot without sewing, as in: go 33,4
    through               squeeze through the cloth, and come up half a lap away
    tug                   tug at the cloth, for a snail directly beneath you to feel
  Sewing (moves may share a line, as in: dip x e x ne x dye fern dip s 3)
    x + / \\ - |           sew that stitch here
    dip (d)               dip your needle: run your thread underneath, or on top again
    snip, sew             stop trailing thread, or trail it on top
    dye COLOR             change thread; dye by itself lists the colors
    unpick [STEPS]        take out your own stitches here, or within that many steps
  Knots
    knot NOTE             tie a note here, to be read from either face
    read (r)              read the knots within 5 steps
    untie                 take out your own knot here
  Motifs (one snail on each face sews 8 stitches or more, and names her own side)
    name TITLE            name your side of the cloth, 7 steps each way from here
    motifs [NUMBER]       list the latest motifs, or those up to a number
    motif NUMBER          see both faces of one, as they were when it was named
  News
    news                  what others have sewn, tied and named by your work
    news again            repeat your latest news
  Looking
    look (l)              see what's around you
    feel (f)              whose threads are under your foot
    peek (p)              see the other face of the cloth
    season                where Old Selvage is, and what color she's dyeing old thread
    unroll [LAP]          the whole ribbon, today or at the end of one of her laps
    view color            show dyes in color; or view letters (oak is k), or view plain
  In a picture, @ is you, & is another snail, Q is Old Selvage,
  o is a knot, * is a tangle, and . is thread underneath.
  """
