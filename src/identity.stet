// How a file or a folder is known again, after editors have renamed it or saved over it. The ledger
// and the holds both know it in three ways:
// - by its inode, which survives a rename and an edit in place
// - by its place, which survives a save that replaces the file, and any move of its folder
// - by its path, which survives the replacing of its folder
//
// They keep these in different shapes, which are saved, so neither can change freely. The ledger
// looks up the one episode that has an inode or a Place. A new file has to replace a deleted one's
// entry, so the birth time is beside that key, in a Link. A hold only asks whether it has ever been
// on something, so it collects a set of Marks, with their birth times inside them.
import ./fast_path

// A deleted file's inode is soon reused, so `born`, its birth time, goes with it. A folder's path
// has its slash, so that no file is taken for it.
pub data Sighting { path: Text, inode: Int, born: Int?, folder: FolderId }
pub data FolderId { inode: Int, born: Int? }

// An inode that was noted without a birth time fits any.
pub fn birth_fits(noted: Int?, born: Int?) -> Bool { noted is none or noted == born }

pub fn Sighting.name(self) -> Str { fast_path.name_of(@path) }

// A name in the folder that has this inode.
pub data Place { folder: Int, name: Text }

pub fn place_of(path: Str, folder_inode: Int) -> Place {
  Place { folder: folder_inode, name: fast_path.name_of(path) }
}

pub fn Sighting.place(self) -> Place { place_of(@path, @folder.inode) }

pub type Mark = inode(Int, born: Int?) | place(FolderId, name: Text) | path(Text)

pub fn Sighting.marks(self) -> List<Mark> {
  [:inode(@inode, @born), :place(@folder, @name()), :path(@path)]
}

// The mark as it would have been made without a birth time, which fits any.
pub fn Mark.without_birth(self) -> Mark {
  match self {
    :inode(inode, _) => :inode(inode, none)
    :place(folder, name) => :place(FolderId { ..folder, born: none }, name)
    :path(_) => self
  }
}
