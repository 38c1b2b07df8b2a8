// Distributed reference counting by weight. Copying a reference splits its weight and sends
// nothing, and an object is freed when all of its weight has come home.

pub module

import ./batches
import ./cluster
import ./ledger
import ./messages
import ./network
import ./node
import ./node_options
import ./outbox
import ./shares

// Simulated nodes and their network. Start here.
pub type Cluster<T: Owned> = cluster.Cluster<T>
pub type Simulation = cluster.Simulation
pub type Report = cluster.Report
pub type Ticks = network.Ticks
pub type RepeatPercent = network.RepeatPercent
pub type LossPercent = network.LossPercent

// One node, for a runtime that carries the messages itself.
pub type Node<T: Owned> = node.Node<T>
pub type NodeId = shares.NodeId
pub type Options = node_options.Options
pub type RunNumber = shares.RunNumber
pub type FreshWeight = shares.FreshWeight
pub type BatchSize = batches.BatchSize
pub type ResendWait = outbox.ResendWait
pub type MessageLimit = messages.MessageLimit
pub type Message = messages.Message
pub type Rejected = node.Rejected

pub type Ref = node.Ref
pub type ObjectId = shares.ObjectId
pub type Handle = ledger.Handle
pub type Freed<T: Owned> = node.Freed<T>
