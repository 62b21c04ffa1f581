// The study that's open, and the blocks that follow from it.
import ./samples

pub var study = samples.fuji()
