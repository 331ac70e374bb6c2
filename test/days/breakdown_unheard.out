At 09:00:00: 0 collected, 2 assigned, 0 awaiting confirmation, 0 unserved

Route of Ada (refuse, up to 2000 kg, until 07:00:00)
  06:05:00      broke down

Route of Bo (refuse, up to 2000 kg, until 08:00:00)
  06:30:00  done  100 kg  collect High St (Depot to Cross)
  06:37:00  done    0 kg  unload at the tip
  06:37:00  done    0 kg  park at the depot

The dispatcher's list
  Mill Lane  refuse  assigned to Ada
  High St    refuse  assigned to Bo

What the dispatcher hasn't heard
  Mill Lane  refuse  nobody has it, as Ada broke down
  High St    refuse  Bo has collected it

Left for tomorrow
  Mill Lane  refuse  nobody has it, as Ada broke down
