// Runs the loads in bench/ at full size. The expected answers are those of the package before it
// was tuned, and the two counts are also in OEIS A004003 and A000170.

import codec
import sha256
import ../bench/configurator
import ../bench/puzzles
import ./support { confirm }

fn main() {
  digest = codec.hex(sha256.sha256(configurator.run(configurator.usual_seed)))
  confirm(
    digest == "facb6d1669d46f5a5b97f5fe3ecf0766514c75d52e039db1f29fd1d721ff3553",
    "the configurator's answers, whose digest is {digest}",
  )

  found = puzzles.run()
  expected = """
    112202208776036178000000 tilings in 362211 nodes
    14200 placements in 45833 nodes
    100,000 tilings were drawn, with the checksum 736069331
    """
  confirm(found == expected, "the puzzles' answers, which are {found}")
}
