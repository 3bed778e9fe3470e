// What other projects import: a shop, its plan and the reason for each deal.
pub module

import ./src/deal
import ./src/layout
import ./src/misplaced
import ./src/needs
import ./src/placing
import ./src/plan as plans
import ./src/planner
import ./src/report as reports
import ./src/sales
import ./src/shop
import ./src/tradeoff

// What the owner enters.
pub type Shop = shop.Shop
pub type Shelf = shop.Shelf
pub type Product = shop.Product
pub type Deal = deal.Deal
pub type Condition = deal.Condition
pub type EyeLevel = deal.EyeLevel
pub type Block = deal.Block
pub type Share = deal.Share
pub type Goods = deal.Goods
pub type Rule = placing.Rule
pub type OnlyOn = placing.OnlyOn
pub type Apart = placing.Apart
pub type Together = placing.Together
pub type RuleGoods = placing.RuleGoods

// The values in those, with their limits.
pub type Name = shop.Name
pub type Millimeters = shop.Millimeters
pub type Count = shop.Count
pub type Days = shop.Days
pub type Packs = shop.Packs
pub type Lift = shop.Lift
pub type Rate = shop.Rate
pub type Margin = shop.Margin
pub type Payment = deal.Payment
pub type Percent = deal.Percent
pub type Conditions = deal.Conditions
pub type Storage = placing.Storage
pub type ShelfNames = placing.ShelfNames
pub type GoodsList = placing.GoodsList

// What comes back.
pub type Outcome = planner.Outcome
pub type Verdict = planner.Verdict
pub type Tradeoff = tradeoff.Tradeoff
pub type Loss = tradeoff.Loss
pub type Plan = plans.Plan
pub type Layout = layout.Layout
pub type Run = layout.Run
pub type Stock = sales.Stock
pub type Money = sales.Money

// Why there may be no plan.
pub type Mistake = shop.Mistake
pub type Breach = layout.Breach
pub type Misplaced = misplaced.Misplaced
pub type RuleKind = misplaced.RuleKind
pub type StapleFitsNowhere = needs.StapleFitsNowhere
pub type StapleAllowedNowhere = needs.StapleAllowedNowhere
pub type StaplesDoNotFit = planner.StaplesDoNotFit
pub type SignedDealNotMet = planner.SignedDealNotMet
pub type Obstacle = planner.Obstacle

// Protects the staples, honors the signed deals, weighs each deal, and shares the rest of the width
// by earnings.
pub fn plan(store: Shop) -> Outcome
    fails Mistake | StapleFitsNowhere | StapleAllowedNowhere | StaplesDoNotFit | SignedDealNotMet {
  planner.plan(store)
}

// The plan and each deal's reason, as the command prints them. `outcome` has to be this shop's.
pub fn report(store: Shop, outcome: Outcome) -> Text { reports.text(store, outcome) }
