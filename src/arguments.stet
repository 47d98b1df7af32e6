// The command line. The comments on its types are what --help prints.
import cli
import ./database { Column }
import ./engine { Quorum }
import ./names { Label, NewName }
import ./values { Kind }

// Keeps tables in the folder STORE, and commits a proposed change only as it was approved.
pub data Arguments { store: cli.File, command: Command }

pub type Command =
  | init(Policy)  // make a new store
  | create_table(name: Text, columns: Columns)  // add a table, whose first column is its key
  | tables  // list the tables
  | rows(name: Text)  // print a table's rows
  | exec(script: Text?, Actor)  // commit a script, or standard input, to unprotected tables
  | propose(script: Text?, Pitch)  // preview a script, or standard input, and park it
  | list(Audience)  // list the pending proposals
  | show(proposal: Int)  // print a proposal's script, sign-offs and effects
  | diff(proposal: Int, Baseline)  // print how its effects differ from the previous revision's
  | conflicts  // list the pending proposals that would spoil each other
  | approve(proposal: Int, Signature)  // sign off on a proposal's effects
  | commit(proposal: Int, Actor)  // commit an approved proposal
  | withdraw(proposal: Int, Author)  // take back your proposal
  | hand_over(proposal: Int, Succession)  // make someone else a proposal's author
  | log  // print every commit

pub data Policy {
  sign_offs: Quorum = 1,  // how many colleagues have to approve a proposal
}

pub data Actor { by: NewName }
pub data Author { by: Label }
pub data Pitch { by: NewName, title: Label }

pub data Signature {
  by: Label,
  revision: Int,  // the revision that you reviewed
}

pub data Succession {
  to: NewName,  // the new author
  by: NewName,
}

pub data Audience {
  approver: Label?,  // list just those that this person's sign-off would help
}

pub data Baseline {
  approver: Label?,  // compare with the revision that this person last signed
  since: Int?,       // compare with this revision
} where approver is none or since is none, "give --for or --since, but not both"

pub data ColumnArgument { column: Column }

pub ColumnArgument is Shown, FromText {
  misfit = "must be NAME:int or NAME:text"

  fn text(self) -> Text { @column.declaration() }

  fn read(text: Str) -> ColumnArgument? {
    (name, kind) = text.cut(':')
    ColumnArgument { column: Column { name, kind: try Kind.from_name(try kind) } }
  }
}

type Columns = List<ColumnArgument> where it.size > 0

pub Arguments is cli.Cli { store as "STORE", command as "COMMAND" }
pub Pitch is cli.Cli { by as "--by NAME" }
pub Signature is cli.Cli { by as "--by NAME" }
pub Succession is cli.Cli { to as "--to NAME", by as "--by NAME" }
pub Audience is cli.Cli { approver as "--for NAME" }
pub Baseline is cli.Cli { approver as "--for NAME", since as "--since REVISION" }
pub Actor is cli.Cli { by as "--by NAME" }
pub Author is cli.Cli { by as "--by NAME" }
