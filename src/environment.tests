fn rank_among(variables: [Text]) -> Id? {
  rank_in(variables.flat_map(variable => concat([variable, [0]])))
}

test "the launchers' variables count in a fixed order, wherever they are" {
  expect rank_among(["SLURM_PROCID=1", "PMI_RANK=2", "OMPI_COMM_WORLD_RANK=3"]) == 3
  expect rank_among(["SLURM_PROCID=1", "PMI_RANK=0"]) == 0
  expect rank_among(["HOME=/", "SLURM_PROCID=12"]) == 12
  expect rank_among([]) is none
}

test "a value that isn't a whole number is passed over" {
  value = each("", "x", "-1", "+1", "1.0", " 1", "1=2", "2147483648", "9".repeat(30))
  expect rank_among(["PMI_RANK={value}"]) is none
  expect rank_among(["PMI_RANK={value}", "SLURM_PROCID=7"]) == 7
}

test "no other variable is taken for a rank" {
  expect rank_among(["MY_PMI_RANK=1", "PMI_RANKS=2", "PIN=PMI_RANK=3", "A=\nPMI_RANK=4"]) is none
}

test "whatever other variables there are, the rank is the same" (
  before: List<u8>,
  after: List<u8>,
) {
  rank = rank_in(concat([before, [0], "OMPI_COMM_WORLD_RANK=5", [0], after]))
  expect rank == 5 or (rank is not none and before.contains("OMPI_COMM_WORLD_RANK="))
}

test "of two settings of one variable, the first counts, as it does for the process" {
  expect rank_among(["PMI_RANK=0", "PMI_RANK=5"]) == 0
}
