// The one thing that's taken from a process's environment, which may hold secrets.
import ./ids { Id }

const rank_settings: List<Text> = ["OMPI_COMM_WORLD_RANK=", "PMI_RANK=", "SLURM_PROCID="]

// `environ` is the kernel's file of that name, with a zero byte after each variable.
pub fn rank_in(environ: [u8]) -> Id? {
  for setting in rank_settings {
    for variable in environ.split(0) {
      digits = variable.strip_prefix(setting) else continue
      return Id.of(digits.parse_digits(10) else continue) else continue
    }
  }

  none
}
