At 10:00:00: 1 collected, 0 assigned, 0 awaiting confirmation, 2 unserved

Route of Ada (refuse, up to 2000 kg, until 09:00:00)
  08:05:00      broke down

Route of Bo (refuse, up to 2000 kg, until 07:00:00)
  06:30:00  done  100 kg  collect High St (Depot to Cross)
  06:37:00  done    0 kg  unload at the tip
  06:37:00  done    0 kg  park at the depot

The dispatcher's list
  Mill Lane  refuse  unserved
  Clinic Rd  refuse  unserved
  High St    refuse  collected by Bo

Left for tomorrow
  Mill Lane  refuse  shift over: Bo
  Clinic Rd  refuse  shift over: Bo
