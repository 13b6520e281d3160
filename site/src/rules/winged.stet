// A winged queen, as the rest of the colony knows her.
import json { Json }
import ./grid { Cell }

// Her `scent` is where she was at the end of her last turn.
pub data WingedQueen is Json { scent: Cell }
