// The dash and gap of a broken line.
import ./units { Length }

pub data Pattern { dash: Length, gap: Length } where dash > 0 and gap > 0

pub fn Pattern.cycle(self) -> Int { @dash + @gap }
