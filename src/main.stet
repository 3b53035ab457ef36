import cli
import io
import system
import ./raster

// Checks a tile, and prints its size.
data Options { tile: cli.File }

Options is cli.Cli { tile as "TILE" }

fn main() -> u8 {
  options = cli.read<Options>("stitch") catch e { return cli.report(e) }
  tile = raster.parse(io.read(options.tile.path())) catch e {
    return io.report(2, "stitch: {system.unquoted_line("{e}")}")
  }

  Console.print("{tile.width} by {tile.height}")
  0
}
