// A forward-chaining rule engine. It matches rules against a changing set of facts, and keeps the
// partial matches in a Rete network, so that a change only costs as much as it affects.

pub module

import ./engine/rules

pub trait Fact = rules.Fact
pub type Term<Value> = rules.Term<Value>
pub type Pattern<F: Fact> = rules.Pattern<F>
pub type Check<Test> = rules.Check<Test>
pub type Absence<F: Fact, Test> = rules.Absence<F, Test>
pub type Rule<F: Fact, Test, Action> = rules.Rule<F, Test, Action>
pub type InvalidRule = rules.InvalidRule
pub type Problem = rules.Problem
