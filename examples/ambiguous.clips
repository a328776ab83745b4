# This one is refused. It needs a separator, or a fixed length for one of the numbers.
name S{scene}{take}.mov

field scene number 1+
field take  number 1+
