// What the server tells a newcomer.

pub const greeting = """
  THE SNAILS' ENDLESS HEM
  One linen ribbon with a half twist in it, and the snails who embroider it.

    hatch NAME PASSWORD   become a new snail
    wake NAME PASSWORD    come back as yours
    help                  all the commands
  """

pub const commands = """
  Coming and going
    hatch NAME PASSWORD   become a new snail
    wake NAME PASSWORD    come back as yours
    quit                  go to sleep where you are
  Crawling
    n ne e se s sw w nw   crawl a step, or many, as in: e 12
    through               squeeze through the cloth, and come up half a lap away
  """
