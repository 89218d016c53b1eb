# Coral and mint ribbons that wind across ink, and meet at gold diamonds.

fabric ink #1f2a44
fabric coral #f28066
fabric mint #8fd3c1
fabric gold #f4cf6b

patch a plain ink
patch b band coral ink
patch c band coral ink 90
patch d bend coral ink
patch e bend coral ink 90
patch f bend coral ink 180
patch g bend coral ink 270
patch h stub coral ink
patch i stub coral ink 90
patch j stub coral ink 180
patch k stub coral ink 270
patch l cross coral ink
patch m band mint ink
patch n band mint ink 90
patch o bend mint ink
patch p bend mint ink 90
patch q bend mint ink 180
patch r bend mint ink 270
patch s stub mint ink 90
patch t stub mint ink 180
patch u stub mint ink 270
patch v cross mint ink
patch w diamond gold coral
patch x diamond gold mint

mhbidpomecgprfxcgb
oabtfccxckegpwvrbb
gqwobfcxgfclcdpvww
dpwnwwrpwwnwnnrmel
gqwuedprhhqwnnopub
dmbfkqrpnumbfkaaqw
umedfxxkjqobecccxl
cxcgexxgbpnwraqnvw
kmfdammedaabmamfxd
nobqrpvnuaswvupwvn
rqwomapnrfgbprfdma
opwnvraamedbfxdqof
qrecxxgfxccdhmfxge
pvnnopwwoafccxdpwr
