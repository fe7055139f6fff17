date: 1865-11-18
writer: Mere Rangi
title: Nga manu o te ngahere
note: Made up for this sample.

He nui nga manu o te ngahere i mua. Ko te kaka, ko te kereru, ko te tui. Ka tangi te kaka i te ata, ka rere ki runga i te rakau.

He korero tawhito tenei na toku kuia. Ki te ngaro te ngahere, ka ngaro hoki nga manu, ka mokemoke te whenua.
