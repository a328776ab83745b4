# How the camera department names its clips, as in A007_S12T03_CU.mov.
name {camera}{reel}_S{scene}[T{take}][_{shot}].mov

field camera text 1 A-Z
field reel   number 3
field scene  number 1+
field take   number 2
field shot   codes
  W  = wide
  CU = close up
