At 13:00:00: 1 collected, 0 assigned, 0 awaiting confirmation, 1 unserved

Route of Ada (refuse, up to 2000 kg, until 07:00:00)
  06:05:00      broke down

Route of Bo (refuse, up to 2000 kg, until 12:00:00)
  06:00:00  done  0 kg  park at the depot

Route of Cy (refuse, up to 2000 kg, until 06:45:00)
  06:30:00  done  100 kg  collect Moor Lane (Depot to Moor)
  06:45:00  done    0 kg  unload at the tip
  06:45:00  done    0 kg  park at the depot

Route of Di (refuse, up to 2000 kg, until 12:00:00)
  06:00:00  done  0 kg  park at the depot

Route of Ed (refuse, up to 99 kg, until 12:00:00)
  06:00:00  done  0 kg  park at the depot

The dispatcher's list
  Mill Lane  refuse  unserved
  Moor Lane  refuse  collected by Cy

Left for tomorrow
  Mill Lane  refuse  cut off: Bo, Di; no time: Cy; too heavy: Ed
