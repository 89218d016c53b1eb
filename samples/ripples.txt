# Half-square triangles whose colours match along every seam, and step from navy to rust. It's less
# forgiving than the others, so it meets more dead ends.

fabric navy #1d3557
fabric teal #4f9da6
fabric cream #f5ecd7
fabric rust #c8553d

patch a plain navy
patch b plain teal
patch c plain cream
patch d plain rust
patch e triangle teal navy
patch f triangle teal navy 90
patch g triangle teal navy 180
patch h triangle teal navy 270
patch i triangle cream teal
patch j triangle cream teal 90
patch k triangle cream teal 180
patch l triangle cream teal 270
patch m triangle rust cream
patch n triangle rust cream 90
patch o triangle rust cream 180
patch p triangle rust cream 270

kcljlhgbhfbbbkomomlk
cijljlefbhfkljnpnpop
jlkikihafegjikcnpnmn
kijljlbhghfefjcodpop
jlkibjlefbhghfjndmnd
kijlbkihgklefhfjnpcn
ikljljlkljihgbhfjnpi
bjcljljoplklefegkoml
lbjikiknmopihaafjnpc
plkljljopnmlbhghfjnp
dpcikiknmcijlefeafjn
ddpljljijclkihaaagko
nmnpljlefjoplbhagkom
ijomikihgkndpleafjnp
fknpljlbkopnmihaafjn
gjodpljljnmoplbhghfj
