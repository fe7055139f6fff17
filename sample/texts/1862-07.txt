date: 1862-07
writer: Wiremu Tai
title: Te hui nui
note: Made up for this sample.

I hui nga rangatira ki te marae i te ata. Ka tu te kaumatua ki te korero mo te whenua. Otira kihai te iwi i whakaae. Ka tu ano tetahi, ka korero mo te ture. Otira he roa rawa tana korero, a ka moe nga tamariki.

Ka po te ra, ka mutu te hui. Otira kahore ano kia oti te tikanga. Otira ka hoki mai ano ratou apopo.
