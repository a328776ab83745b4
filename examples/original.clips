# How a camera names its own clips, as in A001C002.mov. Scene and take are only in the shot log.
name {camera}{reel}C{clip}.mov

field camera text 1 A-Z
field reel   number 3
field clip   number 3
