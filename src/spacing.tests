test with_spacing {
  "_", ""                     => "SpaceAfter=No"
  "A=1", ""                   => "A=1|SpaceAfter=No"
  "SpaceAfter=No|A=1", ""     => "SpaceAfter=No|A=1"
  "A=1|SpaceAfter=No|B", " "  => "A=1|B"
  "|SpaceAfter=No", " "       => "_"
  "CorrectSpaceAfter=No", " " => "CorrectSpaceAfter=No"
}
