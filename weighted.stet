// Distributed reference counting by weight. Copying a reference splits its weight and sends
// nothing, and an object is freed when all of its weight has come home.

pub module

import ./ledger
import ./node
import ./post
import ./shares

pub type Node<T: Owned> = node.Node<T>
pub type NodeId = shares.NodeId
pub type Options = node.Options
pub type FreshWeight = shares.FreshWeight
pub type BatchSize = post.BatchSize
pub type Message = post.Message
pub type Rejected = node.Rejected

pub type Ref = node.Ref
pub type ObjectId = shares.ObjectId
pub type Handle = ledger.Handle
pub type Freed<T: Owned> = node.Freed<T>
