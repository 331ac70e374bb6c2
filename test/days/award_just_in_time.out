At 09:00:00: 1 collected, 1 assigned, 1 awaiting confirmation, 0 unserved

Route of Ada (refuse, up to 2000 kg, until 07:00:00)
  06:05:00      broke down

Route of Bo (refuse, up to 2000 kg, until 08:00:00)
  06:30:00  done  100 kg  collect High St (Depot to Cross)
  06:40:00  done  200 kg  collect Mill Lane (Cross to Mill), for Ada
  06:46:00  done    0 kg  unload at the tip
  06:46:00  done    0 kg  park at the depot

Route of Cy (refuse, up to 2000 kg, until 08:00:00)
  06:30:00  done  100 kg  collect Moor Lane (Depot to Moor)
  06:45:00  done    0 kg  unload at the tip
  06:45:00  done    0 kg  park at the depot

The dispatcher's list
  Mill Lane  refuse  awaiting confirmation from Bo
  High St    refuse  assigned to Bo
  Moor Lane  refuse  collected by Cy

What the dispatcher hasn't heard
  Mill Lane  refuse  Bo has collected it
  High St    refuse  Bo has collected it

Left for tomorrow
  none
