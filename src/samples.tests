// Sample values that several files of tests share.

// Opens a script.
pub const two_moderators = """
  nodes taipei tainan
  contributor bot at tainan
  contributor ann at tainan
  contributor bo at taipei
  moderator lin at taipei
  moderator wu at tainan

  """
