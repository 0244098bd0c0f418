// The commands and their options. The comments on `Command` and on the fields are the --help text.
import cli
import ./glider { Choice, Threshold }
import ./mission { Early, RoundLimit }
import ./plan { Goal }

// Simulates underwater gliders that try to surface together, over links that may lose anything.
// Give one wish for each glider. They're numbered from 1, and glider 1 draws the threshold.
pub type Command =
  | sweep(SweepOptions)  // try every threshold, and print the exact chances
  | dive(DiveOptions)    // follow one dive, round by round
  // find the highest ceiling that meets a goal, or with --ceiling the shortest deadline
  | plan(PlanOptions)

type Wishes = List<Choice> where it.size >= 2, "needs a wish for each of two or more gliders"

pub data MissionOptions {
  wishes: Wishes,       // surface or stay, for each glider in order
  rounds: RoundLimit,   // how many rounds of messages there are before the deadline
  ceiling: Threshold?,  // draw the threshold from 1 to N, and not from 1 to --rounds
  lose: List<Text>,     // lose these messages. Each part is like 3, 2-5, 4- or all
  // lose these too: one FROM:TO:ROUNDS on each line, and # starts a comment
  loss_file: cli.FileOrDash?,
} where (ceiling else rounds) <= rounds, "--ceiling is above --rounds"

pub data SweepOptions {
  mission: MissionOptions,
  early: Early?,  // this glider decides after this round, and the ceiling is at most that round
}
  where early is not some(deep) or deep.id < mission.wishes.size,
    "--early names a glider that isn't in the fleet",
    early is not some(deep) or deep.round <= mission.rounds, "--early names a round after --rounds",
    early is not some(deep) or (mission.ceiling else deep.round) <= deep.round,
    "--ceiling is above the round of --early"

// A dive plays one of a sweep's thresholds.
pub data DiveOptions {
  sweep: SweepOptions,
  threshold: Threshold?,  // use this threshold, and don't draw one at random
}
  where threshold is not some(chosen) or chosen <= (sweep.mission.ceiling else chosen),
    "--threshold is above --ceiling",
    threshold is not some(chosen) or chosen <= (sweep.early?.round else chosen),
    "--threshold is above the ceiling, which is the round of --early",
    threshold is not some(chosen) or chosen <= sweep.mission.rounds, "--threshold is above --rounds"

pub data PlanOptions {
  mission: MissionOptions,
  goal: Goal,                     // the least chance that all surface, as a percentage
  records: List<cli.FileOrDash>,  // the losses of one past deployment, written like a loss file
}

Command is cli.Cli
SweepOptions is cli.Cli { early as "--early GLIDER:ROUND" }
DiveOptions is cli.Cli { threshold as "-t --threshold N" }
PlanOptions is cli.Cli { goal as "--goal P", records as "--record FILE" }

MissionOptions is cli.Cli {
  wishes as "WISH",
  rounds as "-r --rounds N",
  ceiling as "--ceiling N",
  lose as "-l --lose FROM:TO:ROUNDS",
  loss_file as "-f --loss-file FILE"
}
