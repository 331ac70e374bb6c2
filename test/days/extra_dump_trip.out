At 08:00:00: 2 collected, 0 assigned, 0 awaiting confirmation, 0 unserved

Route of Ada (refuse, up to 2000 kg, until 07:00:00)
  06:05:00      broke down

Route of Bo (refuse, up to 199 kg, until 06:54:00)
  06:30:00  done  100 kg  collect High St (Depot to Cross)
  06:37:00  done    0 kg  unload at the tip
  06:48:00  done  100 kg  collect Mill Lane (Cross to Mill), for Ada
  06:54:00  done    0 kg  unload at the tip
  06:54:00  done    0 kg  park at the depot

The dispatcher's list
  Mill Lane  refuse  collected by Bo
  High St    refuse  collected by Bo

Left for tomorrow
  none
