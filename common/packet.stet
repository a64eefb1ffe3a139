// A packet, as the laws and the demo describe one. It's no part of what the package offers.
//
// It has a folder of its own because code in a subfolder can't import a private module from the
// top.

import /token_bucket { Tokens }

pub data Packet { size: Tokens, arrival_ns: Int }
