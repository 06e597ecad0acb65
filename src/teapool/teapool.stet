// Revises a tea cooperative's declared season payout. Start with `Book.declare`, and then call the
// book's `revise` when sales or leaf records change, and its `pay` for each later payment run.
// Its `pay_final_shares` works out every grower's final share, and pays them all in one run.
// Its `close` makes a handover for the next season, which opens with it or calls `bring_forward`.

pub module

import ./accounts
import ./adjustments
import ./amounts
import ./books
import ./brought_in
import ./pools
import ./records
import ./refusals
import ./revisions
import ./season

pub type Book = books.Book

// Units
pub type Shillings = amounts.Shillings
pub type SignedShillings = amounts.SignedShillings
pub type Weight = amounts.Weight
pub type Kg = amounts.Kg
pub type PerKg = amounts.PerKg
pub type Rate = amounts.Rate
pub type Percentage = amounts.Percentage
pub type Percent = amounts.Percent
pub type Ratio = records.Ratio
pub type Factor = records.Factor

// What the cooperative supplies
pub type Season = season.Season
pub type Id = season.Id
pub type GrowerName = season.GrowerName
pub type Policy = season.Policy
pub type Pool = season.Pool
pub type Batch = season.Batch
pub type MadeKg = season.MadeKg
pub type Delivery = season.Delivery
pub type Sale = season.Sale
pub type Blend = season.Blend
pub type Cost = season.Cost

// What happens after the declaration
pub type Change = records.Change
pub type BuyerDefault = records.BuyerDefault
pub type Lots = records.Lots
pub type CenterCorrection = records.CenterCorrection
pub type DeliveryCorrection = records.DeliveryCorrection
pub type Payment = accounts.Payment

// What comes back
pub type Records = records.Records
pub type Settlement = pools.Settlement
pub type Totals = pools.Totals
pub type Revision = revisions.Revision
pub type Trace = revisions.Trace
pub type PoolRevision = revisions.PoolRevision
pub type Adjustment = adjustments.Adjustment
pub type Accounts = accounts.Accounts
pub type Payslip = accounts.Payslip

// What passes from one season to the next
pub type Handover = season.Handover
pub type Balances = season.Balances
pub type Brought = brought_in.Brought

// Why a call fails
pub type Refusal = refusals.Refusal
pub type Kind = refusals.Kind
pub type PoolProblem = pools.PoolProblem
