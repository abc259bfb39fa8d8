// Old Selvage, the resident snail. Her steps are the ribbon's only clock.
import ./dye { Dye }
import ./ribbon { Spot }

pub const name = "Old Selvage"
pub const laps_per_season = 3

pub table Season | dye: Dye {
  spring         | :celadon
  summer         | :honey
  autumn         | :bracken
  winter         | :dusk
}

// How many steps she has taken since the ribbon was woven.
pub data Age { steps: Size = 0 }

pub fn Age.next(self) -> Age { Age { steps: @steps + 1 } }

pub fn Age.spot(self) -> Spot { Spot { along: ribbon.around(@steps), across: ribbon.middle } }

pub fn Age.laps_done(self) -> Size { @steps / ribbon.lap }

// The lap that she's on. The first is 1.
pub fn Age.lap(self) -> Int { @laps_done() + 1 }

pub fn Age.season(self) -> Season { season_of(@lap()) }

pub fn season_of(lap: Int) -> Season { Season.all[(lap - 1) / laps_per_season % Season.all.size] }

// Thread is old once she has gone a whole lap since it was sewn.
pub fn Age.finds_old(self, sewn: Age) -> Bool { @steps - sewn.steps >= ribbon.lap }

expect [1, 3, 4, 7, 12, 13].map(season_of) == [:spring, :spring, :summer, :autumn, :winter, :spring]
expect Age { steps: 479 }.lap() == 1 and Age { steps: 480 }.lap() == 2
