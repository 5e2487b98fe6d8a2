// Saves that earlier versions of the package made. Never make them again from newer code.

import codec
import lagviews { Planner }
import ./office { Office }

pub fn office_from(save_hex: Str, seconds: u32) -> Office {
  save = codec.from_hex(save_hex.replace("\n", "")) else panic("it's hex")
  Office.of(Planner.restore(save), seconds)
}

// It's of `Office.after(1310, with_incremental_report())`, from before there were trims.
pub const first_layout = """
  c1d986a6fcb93cc285e6445d6f887846b2f0f2a30a11256f5e6385af8a18b42ac47fc57ae891ee9af21b0087
  9303e0e01b006d7c4d855c2fa271b29864dbcdde4573616c65731a80841e011a80841e1b80f0fa0200e060e0
  e01b00879303e0e01b006d7c4d855c2fa271b29864dbcdde44646173681a00093d011a80841e1b80f0fa0200
  e060e0e01c0060d71d14e0e000855c2fa271b29864dbcdde467265706f72741b800bb203011b008793031c80
  f84c141200e060825c2fbaa6467265706f7274c0bbd4e08506129c268d834fe1abed1b006d7c4d1b805d7750
  83f26bc3732f9a1a40420f0a1a404b4c00a30a04013d1acd21285518b4bcc3b5c77fd644dfd0ee00e000e085
  5c2fa271b29864dbcdde4573616c65731a80841e011a80841e1b80f0fa02e01b805d7750e01b80f19a4d0000
  e000e0855c2fa271b29864dbcdde44646173681a00093d011a80841e1b80f0fa02e01b805d7750e01b0076b9
  4d0000e000e0855c2fa271b29864dbcdde467265706f72741b800bb203011b008793031c80f84c1412e01c80
  f84c1412e01b800bb20300601b8003154e859e22c9b87dc8ecd0eef863e0e0e060606386200b1a9832a3d2b4
  89d07ae80062620000621b006d7c4d01e0e0004086200b1a9832a3d2b489d07ae80061621b006d7c4d00e0e0
  004086200b1a9832a3d2b489d07ae80061620000e0e00040827db92feaa3071125df302e9e9fa4b0adb9b78e
  b91b008793034573616c657361466f72646572731b002d31018278190ce8001a80841e00e01b008793034464
  617368614573616c65731a8096988278190ce8001a80841e00e01c0060d71d14467265706f7274614573616c
  65731b008c86478278190ce8001b0087930300e0a102df30f09a466f7264657273e0
  """

// It's of the same views at 77,660, when `report` has failed and `sales` has been trimmed. It's
// from before a refresh could be backlogged.
pub const second_layout = """
  bd921d8829b043db85e6445d6f887846b2f0f2a30a11256f5e6385af8a18b42ac47fc57ae891ee9af21b0087
  9303e0e01c80f84c1412855c2fa271b29864dbcdde4573616c65731a80841e011a80841e1b80f0fa0200e060
  e0e01b00879303e0e01c80f84c1412855c2fa271b29864dbcdde44646173681a00093d011a80841e1b80f0fa
  0200e060e0e01c0060d71d14e083ad420f9191ee1c008fe51412a1035c2fbaa609bf467265706f7274c0182f
  1a809698825c2fbaa6467265706f7274c0182f00855c2fa271b29864dbcdde467265706f72741b800bb20301
  1b008793031c80f84c141200e060825c2fbaa6467265706f7274c0bbd4e08506129c268d834fe1abed1c80f8
  4c14121c40da31151283f26bc3732f9a1a40420f0a1a404b4c00a30a04013d1acd21285518b4bcc3b5c77fd6
  44dfd0ee00e000e0855c2fa271b29864dbcdde4573616c65731a80841e011a80841e1b80f0fa02e01c00e947
  1712e01c007d6b14120000e000e0855c2fa271b29864dbcdde44646173681a00093d011a80841e1b80f0fa02
  e01c00e9471712e01c80018a14120000e0001a404b4c855c2fa271b29864dbcdde467265706f72741b800bb2
  03011b008793031c80f84c1412e01c00f19928241c40da3115121c0004ff171200601c008fe51412859e22c9
  b87dc8ecd0eef863e0e0e060606387200b6f271a9832a3d2b489d07ae8006062620000621c80f84c141201e0
  e0004087200b6f271a9832a3d2b489d07ae8006061621c80f84c141200e0e0004087200b6f271a9832a3d2b4
  89d07ae80062004573616c657361620000e0e00040827db92feaa3071125df302e9e9fa4b0adb9b78eb91b00
  8793034573616c657361466f72646572731b002d31018278190ce8001a80841e00e01b008793034464617368
  614573616c65731a8096988278190ce8001a80841e00e01c0060d71d14467265706f7274614573616c65731b
  008c86478278190ce8001b0087930300e0a102df30f09a466f7264657273e0
  """
