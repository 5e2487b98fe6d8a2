// Saves that earlier versions of the package made. Never make them again from newer code.

import codec
import lagviews { Planner }
import ./office { Office }

pub fn office_from(save_hex: Str, seconds: u32) -> Office {
  save = codec.from_hex(save_hex.replace("\n", "")) else panic("it's hex")
  Office.of(Planner.restore(save), seconds)
}

// It's of `Office.after(1310, with_incremental_report())`, from before there were trims.
pub const first_layout = """
  c1d986a6fcb93cc285e6445d6f887846b2f0f2a30a11256f5e6385af8a18b42ac47fc57ae891ee9af21b0087
  9303e0e01b006d7c4d855c2fa271b29864dbcdde4573616c65731a80841e011a80841e1b80f0fa0200e060e0
  e01b00879303e0e01b006d7c4d855c2fa271b29864dbcdde44646173681a00093d011a80841e1b80f0fa0200
  e060e0e01c0060d71d14e0e000855c2fa271b29864dbcdde467265706f72741b800bb203011b008793031c80
  f84c141200e060825c2fbaa6467265706f7274c0bbd4e08506129c268d834fe1abed1b006d7c4d1b805d7750
  83f26bc3732f9a1a40420f0a1a404b4c00a30a04013d1acd21285518b4bcc3b5c77fd644dfd0ee00e000e085
  5c2fa271b29864dbcdde4573616c65731a80841e011a80841e1b80f0fa02e01b805d7750e01b80f19a4d0000
  e000e0855c2fa271b29864dbcdde44646173681a00093d011a80841e1b80f0fa02e01b805d7750e01b0076b9
  4d0000e000e0855c2fa271b29864dbcdde467265706f72741b800bb203011b008793031c80f84c1412e01c80
  f84c1412e01b800bb20300601b8003154e859e22c9b87dc8ecd0eef863e0e0e060606386200b1a9832a3d2b4
  89d07ae80062620000621b006d7c4d01e0e0004086200b1a9832a3d2b489d07ae80061621b006d7c4d00e0e0
  004086200b1a9832a3d2b489d07ae80061620000e0e00040827db92feaa3071125df302e9e9fa4b0adb9b78e
  b91b008793034573616c657361466f72646572731b002d31018278190ce8001a80841e00e01b008793034464
  617368614573616c65731a8096988278190ce8001a80841e00e01c0060d71d14467265706f7274614573616c
  65731b008c86478278190ce8001b0087930300e0a102df30f09a466f7264657273e0
  """

// It's of the same views at 77,660, when `report` has failed and `sales` has been trimmed. It's
// from before a refresh could be backlogged.
pub const second_layout = """
  bd921d8829b043db85e6445d6f887846b2f0f2a30a11256f5e6385af8a18b42ac47fc57ae891ee9af21b0087
  9303e0e01c80f84c1412855c2fa271b29864dbcdde4573616c65731a80841e011a80841e1b80f0fa0200e060
  e0e01b00879303e0e01c80f84c1412855c2fa271b29864dbcdde44646173681a00093d011a80841e1b80f0fa
  0200e060e0e01c0060d71d14e083ad420f9191ee1c008fe51412a1035c2fbaa609bf467265706f7274c0182f
  1a809698825c2fbaa6467265706f7274c0182f00855c2fa271b29864dbcdde467265706f72741b800bb20301
  1b008793031c80f84c141200e060825c2fbaa6467265706f7274c0bbd4e08506129c268d834fe1abed1c80f8
  4c14121c40da31151283f26bc3732f9a1a40420f0a1a404b4c00a30a04013d1acd21285518b4bcc3b5c77fd6
  44dfd0ee00e000e0855c2fa271b29864dbcdde4573616c65731a80841e011a80841e1b80f0fa02e01c00e947
  1712e01c007d6b14120000e000e0855c2fa271b29864dbcdde44646173681a00093d011a80841e1b80f0fa02
  e01c00e9471712e01c80018a14120000e0001a404b4c855c2fa271b29864dbcdde467265706f72741b800bb2
  03011b008793031c80f84c1412e01c00f19928241c40da3115121c0004ff171200601c008fe51412859e22c9
  b87dc8ecd0eef863e0e0e060606387200b6f271a9832a3d2b489d07ae8006062620000621c80f84c141201e0
  e0004087200b6f271a9832a3d2b489d07ae8006061621c80f84c141200e0e0004087200b6f271a9832a3d2b4
  89d07ae80062004573616c657361620000e0e00040827db92feaa3071125df302e9e9fa4b0adb9b78eb91b00
  8793034573616c657361466f72646572731b002d31018278190ce8001a80841e00e01b008793034464617368
  614573616c65731a8096988278190ce8001a80841e00e01c0060d71d14467265706f7274614573616c65731b
  008c86478278190ce8001b0087930300e0a102df30f09a466f7264657273e0
  """

// The rest are in the fifth layout of saved/. In this one, two busy views have just been added at
// 388. `a` reads `orders` (lag 1h, full 25s), and `b` reads `a` (lag 100s, full 29s).
pub const added_at_388 = """
  eac53c7ad57a5eed86e6445b5a5d6f887846b2f0f2a20a11256f5e6385af8a18b42ac47fc57ae891ee9af21b
  00a493d61b00692017e01b00692017855c2fa271b29864dbcdde41611b40787d01001b40787d011b00512502
  00e060e0e01b00e1f5051b00692017e01b00692017855c2fa271b29864dbcdde41621b80f93703001b4081ba
  011b0051250200e060e0e083de39feab1dbc60e0e08506129c268d834fe1abed3a3f420f1b0069201783f26b
  c3732f9a1a40420f0a1a404b4c00a20a04013d1acd21285518b4bcc3b5c77fd691e4d0ee1b00692017e000e0
  855c2fa271b29864dbcdde41611b40787d01001b40787d011b005125021a8096981b007b9a171b006920171b
  40660301001b00692017e000e0855c2fa271b29864dbcdde41621b80f93703001b4081ba011b005125021a80
  96981b007b9a171b00692017e000601b00692017859e22c9b87dc8ecd0eef862e0e060606287200b6f271a98
  32a3d2b489d07ae8006060e0e0004087200b6f271a9832a3d2b489d07ae8006060e0e00040827db92feaa207
  1125df302e9e9fa4b0adb9b78eb91b00a493d6416161466f72646572731b40787d01e000e01b00e1f5054162
  6141611b4081ba01e000e0a102df30f09a466f7264657273e0
  """

// The same views, added a second later.
pub const added_at_389 = """
  26952c398d2134af86e6445b5a5d6f887846b2f0f2a20a11256f5e6385af8a18b42ac47fc57ae891ee9af21b
  00a493d61b40ab2f17e01b40ab2f17855c2fa271b29864dbcdde41611b40787d01001b40787d011b00512502
  00e060e0e01b00e1f5051b40ab2f17e01b40ab2f17855c2fa271b29864dbcdde41621b80f93703001b4081ba
  011b0051250200e060e0e083de39feab1dbc60e0e08506129c268d834fe1abed3a3f420f1b40ab2f1783f26b
  c3732f9a1a40420f0a1a404b4c00a20a04013d1acd21285518b4bcc3b5c77fd691e4d0ee1b40ab2f17e000e0
  855c2fa271b29864dbcdde41611b40787d01001b40787d011b005125021a8096981b007b9a171b40ab2f171b
  40660301001b40ab2f17e000e0855c2fa271b29864dbcdde41621b80f93703001b4081ba011b005125021a80
  96981b007b9a171b40ab2f17e000601b40ab2f17859e22c9b87dc8ecd0eef862e0e060606287200b6f271a98
  32a3d2b489d07ae8006060e0e0004087200b6f271a9832a3d2b489d07ae8006060e0e00040827db92feaa207
  1125df302e9e9fa4b0adb9b78eb91b00a493d6416161466f72646572731b40787d01e000e01b00e1f5054162
  6141611b4081ba01e000e0a102df30f09a466f7264657273e0
  """

// One worker is building `v3` at 4,000, and will be until 4,816. `v0` to `v4` each read a log of
// 70m (lag 5m, full 20m, incremental 2s).
pub const backlogged = """
  6408b9ebd6d0e5cd86e6445b5a5d6f887846b2f0f2a50a11256f5e6385af8a18b42ac47fc57ae891ee9af21b
  00a3e111e0e01b00b60dd7855c2fa271b29864dbcdde4276301a80841e011a80841e1b005bf90f00e060825c
  2fbaa6427630c0de1be01b00a3e111e0e01b00b60dd7855c2fa271b29864dbcdde4276311a80841e011a8084
  1e1b005bf90f00e060825c2fbaa6427631c0de1be01b00a3e111e0e01b00b60dd7855c2fa271b29864dbcdde
  4276321a80841e011a80841e1b005bf90f00e060825c2fbaa6427632c0de1be01b00a3e111e0e000855c2fa2
  71b29864dbcdde4276331a80841e011a80841e1b005bf90f00e0a206743d07640f91c6c134c318eb0084426e
  8c7747bca2fac0bbd41b00c887d71b008c864701600000e01b00b60dd7e0a1035c2fbaa609bf427633c0de1b
  1b808923be1b00b60dd7e0e0e0e01b00a3e111e0e000855c2fa271b29864dbcdde4276341a80841e011a8084
  1e1b005bf90f00e0a206743d07640f91c6c134c318eb00e0600000e01b00b60dd7e0a1035c2fbaa609bf4276
  34c0de1b1b808923be1b00b60dd7e0e0e0e083de39feab1dbc6242763301e01b00c887d78506129c268d834f
  e1abed1b00b60dd71b00faa2df83f26bc3732f9a1a40420f0a1a404b4c00a50a04013d1acd21285518b4bcc3
  b5c77fd691e4d0ee00e000e0855c2fa271b29864dbcdde4276301a80841e011a80841e1b005bf90fe01b00fa
  a2dfe0e00000e000e0855c2fa271b29864dbcdde4276311a80841e011a80841e1b005bf90fe01b00faa2dfe0
  e00000e000e0855c2fa271b29864dbcdde4276321a80841e011a80841e1b005bf90fe01b00faa2dfe0e00000
  e000e0855c2fa271b29864dbcdde4276331a80841e011a80841e1b005bf90fe01b00faa2dfe0e00000e000e0
  855c2fa271b29864dbcdde4276341a80841e011a80841e1b005bf90fe01b00faa2dfe0e000601b00c887d785
  9e22c9b87dc8ecd0eef865e0e0e0e0e060606587200b6f271a9832a3d2b489d07ae8006064620000621b008c
  864701621b809c2b8f01621b00b60dd701e0e0004087200b6f271a9832a3d2b489d07ae8006064620000621b
  008c864701621b809c2b8f01621b00b60dd701e0e0004087200b6f271a9832a3d2b489d07ae8006063620000
  621b809c2b8f01621b00b60dd701e0e0004087200b6f271a9832a3d2b489d07ae8006060c0454ce001ea0200
  00000000b60dd787200b6f271a9832a3d2b489d07ae8006060e0e000ea020000000000b60dd7827db92feaa5
  071125df302e9e9fa4b0adb9b78eb91b00a3e11142763061466f72646572731b008c86478278190ce8001a80
  841e00e01b00a3e11142763161466f72646572731b008c86478278190ce8001a80841e00e01b00a3e1114276
  3261466f72646572731b008c86478278190ce8001a80841e00e01b00a3e11142763361466f72646572731b00
  8c86478278190ce8001a80841e00e01b00a3e11142763461466f72646572731b008c86478278190ce8001a80
  841e00e0a102df30f09a466f72646572731b00ea56fa
  """
