// What the listener has chosen.
import json { Json }
import ./fault { Kind }
import ./pitch { Band }
import ./scene { Volume }

pub table Hunt | label: Str {
  peaks        | "Peaks"
  whines       | "Whines"
  both         | "Both"
}

pub table Hunt.kinds(self) -> List<Kind> {
  :peaks  => [:peak]
  :whines => [:whine]
  :both   => [:peak, :whine]
}

// No range has fewer than four bands. In a narrower one, blind guesses would often be hits.
pub table Range | label: Str  | first: Band | last: Band {
  full          | "All bands" | :hz125      | :hz8000
  low           | "125–1k"    | :hz125      | :hz1000
  high          | "500–8k"    | :hz500      | :hz8000
}

pub fn Range.has(self, band: Band) -> Bool { @first.center <= band.center <= @last.center }

pub fn Range.bands(self) -> List<Band> { Band.all.filter(band => @has(band)) }

pub data Settings is Json { hunt: Hunt = :both, range: Range = :full, volume: Volume = -6 }

expect Range.low.bands() == [:hz125, :hz250, :hz500, :hz1000]
expect Range.all.map(range => Int(range.bands().size)) == [7, 4, 5]
