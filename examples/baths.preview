████████████
█..........█▒▒▒▒▒▒▒
█..≈≈≈≈≈≈..█▒,,,,,▒
█..~~e~~~..><,,@,,▒
█...~~~~...█▒,,,,,▒
█..........█▒▒▒▒▒▒▒
███v████████
 ▒▒^▒▒▒▒
 ▒.....▒
 ▒▒▒▒▒▒▒
