# Copies the example house, and adds fixtures until it has `fixtures` of them. With `quotes=0`, it
# drops the quotes, so that the house is solved just once.
{
  if (!quotes) sub(/new_bore=.*/, "")
  if ($1 == "fixture") count++
  print
}

END {
  for (i = count; i < fixtures; i++) {
    from = i % 2 ? "cold-riser" : "kitchen-cold"
    hot = i % 3 ? "hot=kitchen-hot" : ""
    print "pipe spur" i, "from=" from, "length=3 bore=11 material=steel"
    print "fixture tap" i, "cold=spur" i, hot, "height=" i % 5, "flow=6 busy=2"
  }
}
