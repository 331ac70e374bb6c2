At 31:00:00: 2 collected, 0 assigned, 0 awaiting confirmation, 1 unserved

Route of Ada (glass, up to 2000 kg, until 26:00:00)
  24:15:00  done  100 kg  collect High St (Depot to Cross)
  24:15:00                broke down

Route of Bo (refuse, up to 2000 kg, until 30:00:00)
  06:30:00  done  100 kg  collect High St (Depot to Cross)
  06:37:00  done    0 kg  unload at the tip
  06:37:00  done    0 kg  park at the depot

The dispatcher's list
  High St    glass   collected by Ada
  Mill Lane  glass   unserved
  High St    refuse  collected by Bo

Left for tomorrow
  Mill Lane  glass  no working truck takes this waste
