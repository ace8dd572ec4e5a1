# Each part says which others it blocks: those that can't be reached while it's fitted.
machine: GX-200 reduction gearbox
untracked: sealant, burrs

part: drain plug
  number: GX-1002
  blocks: sealing washer
  note: 30 Nm

part: sealing washer
  number: GX-1003
  replace: yes

part: cover screw
  quantity: 4
  number: GX-1040
  blocks: cover
  note: 25 Nm, in a cross pattern

part: cover
  number: GX-1100
  blocks: gasket, seal, circlip

part: gasket
  number: GX-1110
  replace: yes

part: seal
  number: GX-1120
  replace: yes
  note: lip facing inward

part: circlip
  number: GX-1210
  replace: yes
  blocks: output gear

part: output gear
  number: GX-1200
  blocks: key, bearing

part: key
  number: GX-1220

part: bearing
  quantity: 2
  number: 6205-C3

part: filler plug
  note: 15 Nm

fluid: oil
  amount: 1.8 L
  drain: drain plug
  held by: cover, cover screw
  filler: filler plug
  number: GX-9000
  note: ISO VG 220
