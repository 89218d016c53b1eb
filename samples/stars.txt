# Stars, pinwheels, roses and pine trees, scattered on cream. Each square of a block has its own
# name, which keeps the block whole. Cream fits beside any block, so this sample is forgiving.

fabric cream #f6efdf
fabric navy #23395b
fabric gold #e9b44c
fabric red #b23a48
fabric rose #e8998d
fabric teal #2a7f7f
fabric sky #a9d1d0
fabric sage #93ad7b

patch a plain cream
patch b triangle navy cream 270
patch c triangle navy cream 180
patch d triangle navy cream 90
patch e triangle gold navy 180
patch f triangle gold navy 270
patch g triangle navy cream
patch h triangle navy cream 180
patch i triangle gold navy 90
patch j triangle gold navy
patch k triangle navy cream 270
patch l triangle navy cream
patch m triangle navy cream 90
patch n triangle red cream 270
patch o triangle red cream 180
patch p diamond gold red
patch q triangle red cream
patch r triangle red cream 90
patch s triangle teal sky 90
patch t triangle teal sky 180
patch u triangle teal sky
patch v triangle teal sky 270
patch w fan rose cream 180
patch x fan red cream 270
patch y fan red cream 90
patch z fan rose cream
patch A triangle sage cream 180
patch B triangle sage cream 270
patch C triangle teal cream 180
patch D triangle teal cream 270
patch E triangle navy cream 180
patch F triangle navy cream 270
patch G diamond gold cream
patch H dot sky cream

aaaaaaaaaaastaaaaa
abcaHaaaaaauvABaaa
defgaHbcaaaaaCDaaa
hijkadefgstaHEFaaa
almaahijkuvaaaaaaG
aaaanalmaawxaGstaa
aaaopqaaaayzaauvwx
aaaaraABaaaawxaayz
aanaaaCDaABayzaaaa
aopqaaEFaCDanaaana
aaraaaabcEFopqaopq
aaaaaadefgaaraaara
aawxaahijkaaastaaa
aayzGaalmaaaauvaaa
