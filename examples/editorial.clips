# How the cutting room wants them, as in HL-012-3A-close.mov.
name HL-{scene}-{take}{camera}[-{shot}].mov

field scene  number 3
field take   number 1+
field camera text 1 A-Z
field shot   codes
  wide  = wide
  close = close up
