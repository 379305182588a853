# The welding line wants stronger spot welds.
trials 16

setting Current | weak | strong
setting Time | short | long
setting Force | light | heavy
setting Tip | flat | domed
setting Coating | bare | zinc

pair Current * Time
